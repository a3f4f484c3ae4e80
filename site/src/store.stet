// The catalog that the page shows, which is kept in the browser, and the only ways to change it.
import widgets/toasts
import ./rules/catalog { Catalog, Contradiction, Refusal }
import ./rules/changes { changes_between, problem_text }
import ./rules/merge { Choices, Obstacle, merge_as_seen }
import ./rules/notebook { Edit, Notebook }
import ./rules/redundancy { Redundancies, delete_as_seen }
import ./rules/unseen { Outdated, apply_as_seen }
import ./store/history { Direction }
import ./store/notes { waiting_notes }
import ./store/saving { saved_catalog }

// Another tab's save ends Undo, which would erase it.
live saved = saved_catalog(
  on.outside_change: @notes.follow(@notebook, :other_tab),
  on.other_save: history.clear(),
)

pub live catalog = @saved.catalog
pub live notebook = @catalog.notebook
pub live is_untouched = @saved.is_untouched
pub live is_unsaved = @saved.is_unsaved
pub live is_unreadable = @saved.is_unreadable
pub live notes = waiting_notes(@notebook)

pub fn catch_up() { @saved.catch_up() }

// The contradiction that's being shown. It came of an edit, or else it was in a file.
pub data Refused { found: Contradiction, is_edit: Bool }
pub var refused: Refused? = none

// What a form saves through. It remembers the notebook as it was when the form opened.
pub helper editor() {
  pub var seen = copy @notebook

  // If the edit is refused, returns why. A member who has been told of a change may try again.
  pub fn save(change: Edit, done: Str) -> Text? {
    reason = attempt(change, done, copy @seen)
    @seen = @notebook
    reason
  }

  // Returns the reason for a Save that the form stops by itself. `news` is what another tab has
  // done.
  pub fn stop(news: Str) -> Text {
    @seen = @notebook
    "{changed_elsewhere} {news} {try_again}"
  }
}

const changed_elsewhere = "Another tab has changed this, so nothing was done."
const try_again = "Try again if you still mean to."

// Makes an edit, and says `done` and what came of it. If it's refused, returns why.
fn attempt(change: Edit, done: Str, seen: Notebook) -> Text? {
  catch_up()
  if @notes.stops(change) {
    return "Another tab has changed this entry since you began your note, so nothing was done. {try_again}"
  }

  before = @saved.change(newest => apply_as_seen(edit newest, change, seen)) catch failure {
    match failure {
      Refusal(refusal) => return explain(refusal, @notebook, is_edit: true)
      Outdated(_) => return "{changed_elsewhere} {try_again}"
    }
  }

  finish(before, done)
  none
}

fn finish(before: Catalog, done: Str) {
  if @notebook != before.notebook { history.record(before, :own_edit) }
  @notes.follow(@notebook, :own_edit)
  report(before, done)
}

// The same, for a button that has no form to show a refusal in. Returns whether the edit was made.
// Pass `seen` if the page may have changed since the member decided.
pub fn make(change: Edit, done: Str, seen: Notebook? = none) -> ignorable Bool {
  reason = attempt(change, done, copy (seen else @notebook)) else return true
  if @refused is none { toasts.show(reason, kind: :error) }
  false
}

pub data Stopped { reason: Text }

// Takes another notebook in place of `seen`. If it wouldn't open, returns why. Only this writes
// over whatever is stored, so it's stopped once if another tab has saved anything else.
pub fn replace(notebook: Notebook, seen: Notebook) -> Text? fails Stopped {
  next = Catalog.open(notebook) catch refusal { return explain_file(refusal, notebook) }
  catch_up()
  has_hidden_save = @saved.take_hidden_save()
  if has_hidden_save or seen != @notebook {
    reason = if has_hidden_save {
      "Another tab has saved something that this one doesn't show, so nothing was replaced. Undo couldn't bring that back, so download a copy there first."
    } else {
      "Another tab has changed the catalog, so nothing was replaced."
    }

    fail Stopped { reason: "{reason} {try_again}" }
  }

  history.record(@saved.overwrite(next), :replacement)
  @notes.follow(@notebook, :replacement)
  announce("Opened “{notebook.title}”.", :info)
  none
}

// If a file wouldn't open, returns why.
pub fn check_file(notebook: Notebook) -> Text? {
  _ = Catalog.open(notebook) catch refusal { return explain_file(refusal, notebook) }
  none
}

// Makes the merge that was previewed against `seen`. Returns false if another tab has changed that.
pub fn merge(theirs: Notebook, choices: Choices, seen: Notebook) -> Bool {
  catch_up()
  before = @saved.change(
    newest => merge_as_seen(edit newest, theirs, choices, seen)
  ) catch failure {
    match failure {
      Outdated(_) => return false
      Obstacle(_) => panic("the preview found no obstacle")
    }
  }

  finish(before, "Merged “{theirs.title}”.")
  true
}

// Deletes the entries that `seen` lists. Returns false if another tab has changed the catalog.
pub fn delete_redundant(seen: Redundancies) -> Bool {
  catch_up()
  before = @saved.change(newest => delete_as_seen(edit newest, seen)) catch Outdated(_) {
    return false
  }

  finish(before, "Deleted {seen.count_text()}.")
  true
}

pub fn dismiss_refusal() { @refused = none }

pub fn undo() { step(:undo, "Undone.") }

pub fn redo() { step(:redo, "Redone.") }

fn step(direction: Direction, done: Str) {
  catch_up()
  (restored, cause) = history.step(direction, @catalog) else return
  @saved.change(newest => newest = copy restored)
  @notes.follow(@notebook, cause)
  announce(done, :info)
}

fn explain(refusal: Refusal, notebook: Notebook, is_edit: Bool = false) -> Text {
  match refusal {
    :problem(problem) => problem_text(problem, notebook)
    :contradiction(found) => {
      @refused = Refused { found, is_edit }
      "It leads to a contradiction about {found.notebook.objects[found.object].name}."
    }
  }
}

fn explain_file(refusal: Refusal, notebook: Notebook) -> Text {
  "That catalog can't be opened. {explain(refusal, notebook)}"
}

fn report(before: Catalog, done: Str) {
  changes = changes_between(before, @catalog)
  announce(changes.report(done), if changes.settled > 0 { :success } else { :info })
}

fn announce(done: Str, kind: toasts.Kind) {
  if @is_unsaved {
    toasts.show("That's only in this tab. Download a copy before you close it.", kind: :error)
  } else {
    toasts.show(done, kind: kind)
  }
}
