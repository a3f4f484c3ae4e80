// The catalog that the page shows, which is kept in the browser, and the only ways to change it.
import storage
import extra/undo { History }
import widgets/toasts
import ./rules/catalog { Catalog, Contradiction, Refusal }
import ./rules/changes { changes_between, problem_text }
import ./rules/notebook { Edit, Notebook }
import ./rules/sample { sample }

const storage_key = "catalog"

// If another tab has made a change, an Undo here would erase it.
live saved = storage.slot(storage_key, sample(), on.outside_change: @history.clear())
var history = History<Catalog>.new(max_steps: 100)

pub live catalog = @saved.value
pub live notebook = @catalog.notebook
pub live can_undo = @history.can_undo()
pub live can_redo = @history.can_redo()
pub live is_untouched = @saved.found is none
pub live is_unreadable = @saved.is_unreadable

pub fn saved_text() -> Text { Storage.get(:local, storage_key) else "" }

// The contradiction that's being shown. It came of an edit, or else it was in a file.
pub data Refused { found: Contradiction, is_edit: Bool }
pub var refused: Refused? = none

// Makes an edit, and says `done` and what came of it. If it's refused, returns why.
pub fn attempt(change: Edit, done: Str) -> Text? {
  before = @saved.change(newest => {
    was = copy newest
    newest.apply(change)
    was
  }) catch refusal {
    return explain(refusal, is_edit: true)
  }

  if @notebook != before.notebook { @history.record(before) }
  report(before, done)
  none
}

// The same, for a button that has no form to show a refusal in.
pub fn make(change: Edit, done: Str) {
  reason = attempt(change, done) else return
  if @refused is none { toasts.show(reason, kind: :error) }
}

// Takes another notebook in place of this one. If it's refused, returns why.
pub fn replace(notebook: Notebook) -> Text? {
  next = Catalog.open(notebook) catch refusal {
    return "That catalog can't be opened. {explain(refusal)}"
  }

  catch_up()
  @history.record(@catalog)
  put(next, "Opened “{notebook.title}”.")
  none
}

pub fn dismiss_refusal() { @refused = none }

pub fn undo() {
  catch_up()
  var restored = copy @catalog
  if @history.undo(edit restored) { put(restored, "Undone.") }
}

pub fn redo() {
  catch_up()
  var restored = copy @catalog
  if @history.redo(edit restored) { put(restored, "Redone.") }
}

// `put` overwrites whatever is saved, and this tab may not have heard of another's last save yet.
fn catch_up() { @saved.read_again() }

fn put(next: Catalog, done: Str) {
  @saved.set(next)
  toasts.show(done)
}

fn explain(refusal: Refusal, is_edit: Bool = false) -> Text {
  match refusal {
    :problem(problem) => problem_text(problem)
    :contradiction(found) => {
      @refused = Refused { found, is_edit }
      "It leads to a contradiction about {found.notebook.objects[found.object].name}."
    }
  }
}

fn report(before: Catalog, done: Str) {
  changes = changes_between(before, @catalog)
  toasts.show(changes.report(done), kind: if changes.settled > 0 { :success } else { :info })
}
