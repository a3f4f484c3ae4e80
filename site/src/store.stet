// The catalog that the page shows, which is kept in the browser, and the only ways to change it.
import storage
import extra/undo { History }
import widgets/toasts
import ./rules/catalog { Catalog, Contradiction, Refusal }
import ./rules/changes { changes_between, problem_text }
import ./rules/drafts { Cause, Cell, Drafts }
import ./rules/merge { Choices, Obstacle, merge_as_seen }
import ./rules/notebook { Edit, Notebook }
import ./rules/redundancy { Redundancies, delete_as_seen }
import ./rules/sample { sample }
import ./rules/unseen { Outdated, apply_as_seen }

const storage_key = "catalog"

// The page once saved in `:local`. What's there stands in until the first save, and is left as it
// is.
live earlier = storage.slot(storage_key, sample(), on.outside_change: follow(:other_tab))

// `:unsent` is the area that outlasts a crash.
live saved =
  storage.slot(storage_key, @earlier.value, area: :unsent, on.outside_change: hear_other_tab())

// After a failed save, the slot keeps its own catalog and hears no other tab. So what's stored is
// watched too, and `stored` is that text as this tab last saw it.
live other_tabs = storage.watch(storage_key, on.outside_change: catch_up())
var stored = stored_text()

// Another tab has saved something that this one can't take, and the member hasn't been told.
var has_hidden_news = false

// `edition` goes up when the catalog is replaced, so that Undo and Redo can tell such a step.
data Version { catalog: Catalog, edition: Int }

var history = History<Version>.new(max_steps: 100)
var edition = 0

pub live catalog = @saved.value
pub live notebook = @catalog.notebook
pub live can_undo = @history.can_undo()
pub live can_redo = @history.can_redo()
pub live is_untouched = @saved.found is none and @earlier.found is none
pub live is_unsaved = @saved.has_failed
pub live is_unreadable = @saved.is_unreadable or (@saved.found is none and @earlier.is_unreadable)

pub var drafts = Drafts(@notebook)

pub fn set_draft(cell: Cell, typed: Text?) { @drafts.set(cell, typed) }

fn follow(cause: Cause) { @drafts.follow(@notebook, cause) }

// An Undo here would erase the other tab's change.
fn hear_other_tab() {
  @history.clear()
  follow(:other_tab)
}

// Hears of another tab's last save, which this one may have missed.
pub fn catch_up() {
  @saved.read_again()
  newest = stored_text()
  if @is_unsaved and newest != @stored {
    @history.clear()
    @has_hidden_news = true
  }

  @stored = newest
}

fn note_own_save() {
  if not @is_unsaved { (@stored, @has_hidden_news) = (stored_text(), false) }
}

// Changes the newest catalog, and returns what that was. If the browser holds a save that this tab
// can't take, the change stays in this tab.
fn write<E>(change: pure fn(edit Catalog) fails E) -> ignorable Catalog fails E {
  catch_up()
  before = @saved.change(newest => {
    was = copy newest
    change(edit newest)
    was
  })

  note_own_save()
  before
}

fn stored_text() -> Text? { Storage.get(:unsent, storage_key) }

pub fn saved_text() -> Text { stored_text() else Storage.get(:local, storage_key) else "" }

// The contradiction that's being shown. It came of an edit, or else it was in a file.
pub data Refused { found: Contradiction, is_edit: Bool }
pub var refused: Refused? = none

// What a form saves through. It remembers the notebook as it was when the form opened.
pub helper editor() {
  pub var seen = copy @notebook

  // If the edit is refused, returns why. A member who has been told of a change may try again.
  pub fn save(change: Edit, done: Str) -> Text? {
    reason = attempt(change, done, copy @seen)
    @seen = @notebook
    reason
  }

  // Returns the reason for a Save that the form stops by itself. `news` is what another tab has
  // done.
  pub fn stop(news: Str) -> Text {
    @seen = @notebook
    "{changed_elsewhere} {news} {try_again}"
  }
}

const changed_elsewhere = "Another tab has changed this, so nothing was done."
const try_again = "Try again if you still mean to."

// Makes an edit, and says `done` and what came of it. If it's refused, returns why.
fn attempt(change: Edit, done: Str, seen: Notebook) -> Text? {
  catch_up()
  if @drafts.stops(change) {
    return "Another tab has changed this entry since you began your note, so nothing was done. {try_again}"
  }

  before = write(newest => apply_as_seen(edit newest, change, seen)) catch failure {
    match failure {
      Refusal(refusal) => return explain(refusal, @notebook, is_edit: true)
      Outdated(_) => return "{changed_elsewhere} {try_again}"
    }
  }

  finish(before, done)
  none
}

fn finish(before: Catalog, done: Str) {
  if @notebook != before.notebook {
    @history.record(Version { catalog: before, edition: @edition })
  }

  follow(:own_edit)
  report(before, done)
}

// The same, for a button that has no form to show a refusal in. Returns whether the edit was made.
// Pass `seen` if the page may have changed since the member decided.
pub fn make(change: Edit, done: Str, seen: Notebook? = none) -> ignorable Bool {
  reason = attempt(change, done, copy (seen else @notebook)) else return true
  if @refused is none { toasts.show(reason, kind: :error) }
  false
}

pub data Stopped { reason: Text }

// Takes another notebook in place of `seen`. If it wouldn't open, returns why. Only this writes
// over whatever is stored, so it's stopped once if another tab has saved anything else.
pub fn replace(notebook: Notebook, seen: Notebook) -> Text? fails Stopped {
  next = Catalog.open(notebook) catch refusal { return explain_file(refusal, notebook) }
  catch_up()
  if @has_hidden_news or seen != @notebook {
    reason = if @has_hidden_news {
      "Another tab has saved something that this one doesn't show, so nothing was replaced. Undo couldn't bring that back, so download a copy there first."
    } else {
      "Another tab has changed the catalog, so nothing was replaced."
    }

    @has_hidden_news = false
    fail Stopped { reason: "{reason} {try_again}" }
  }

  @history.record(present())
  @saved.set(next)
  note_own_save()
  move_to(@edition + 1, "Opened “{notebook.title}”.")
  none
}

// If a file wouldn't open, returns why.
pub fn check_file(notebook: Notebook) -> Text? {
  _ = Catalog.open(notebook) catch refusal { return explain_file(refusal, notebook) }
  none
}

// Makes the merge that was previewed against `seen`. Returns false if another tab has changed that.
pub fn merge(theirs: Notebook, choices: Choices, seen: Notebook) -> Bool {
  before = write(newest => merge_as_seen(edit newest, theirs, choices, seen)) catch failure {
    match failure {
      Outdated(_) => return false
      Obstacle(_) => panic("the preview found no obstacle")
    }
  }

  finish(before, "Merged “{theirs.title}”.")
  true
}

// Deletes the entries that `seen` lists. Returns false if another tab has changed the catalog.
pub fn delete_redundant(seen: Redundancies) -> Bool {
  before = write(newest => delete_as_seen(edit newest, seen)) catch Outdated(_) { return false }

  finish(before, "Deleted {seen.count_text()}.")
  true
}

pub fn dismiss_refusal() { @refused = none }

pub fn undo() {
  catch_up()
  var restored = present()
  if @history.undo(edit restored) { put(restored, "Undone.") }
}

pub fn redo() {
  catch_up()
  var restored = present()
  if @history.redo(edit restored) { put(restored, "Redone.") }
}

fn present() -> Version { Version { catalog: @catalog, edition: @edition } }

fn put(next: Version, done: Str) {
  write(newest => newest = copy next.catalog)
  move_to(next.edition, done)
}

fn move_to(next_edition: Int, done: Str) {
  follow(if next_edition == @edition { :own_edit } else { :replacement })
  @edition = next_edition
  announce(done, :info)
}

fn explain(refusal: Refusal, notebook: Notebook, is_edit: Bool = false) -> Text {
  match refusal {
    :problem(problem) => problem_text(problem, notebook)
    :contradiction(found) => {
      @refused = Refused { found, is_edit }
      "It leads to a contradiction about {found.notebook.objects[found.object].name}."
    }
  }
}

fn explain_file(refusal: Refusal, notebook: Notebook) -> Text {
  "That catalog can't be opened. {explain(refusal, notebook)}"
}

fn report(before: Catalog, done: Str) {
  changes = changes_between(before, @catalog)
  announce(changes.report(done), if changes.settled > 0 { :success } else { :info })
}

fn announce(done: Str, kind: toasts.Kind) {
  if @is_unsaved {
    toasts.show("That's only in this tab. Download a copy before you close it.", kind: :error)
  } else {
    toasts.show(done, kind: kind)
  }
}
