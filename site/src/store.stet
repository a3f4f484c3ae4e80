// The catalog that the page shows, which is kept in the browser, and the only ways to change it.
import storage
import extra/undo { History }
import widgets/toasts
import ./rules/catalog { Catalog, Contradiction, Refusal }
import ./rules/changes { changes_between, problem_text }
import ./rules/notebook { Edit }
import ./rules/sample { sample }

// If another tab has made a change, an Undo here would erase it.
live saved = storage.slot("catalog", sample(), on.outside_change: @history.clear())
var history = History<Catalog>.new(max_steps: 100)

pub live catalog = @saved.value
pub live notebook = @catalog.notebook
pub live can_undo = @history.can_undo()
pub live can_redo = @history.can_redo()

// The contradiction that's being shown, after an edit was refused.
pub var refused: Contradiction? = none

// Makes an edit, and says `done` and what came of it. If it's refused, returns why.
pub fn attempt(change: Edit, done: Str) -> Text? {
  before = @saved.change(newest => {
    was = copy newest
    newest.apply(change)
    was
  }) catch refusal {
    return explain(refusal)
  }

  if @notebook != before.notebook { @history.record(before) }
  report(before, done)
  none
}

// The same, for a button that has no form to show a refusal in.
pub fn make(change: Edit, done: Str) {
  reason = attempt(change, done) else return
  if @refused is none { toasts.show(reason, kind: :error) }
}

pub fn dismiss_refusal() { @refused = none }

pub fn undo() {
  var restored = copy @catalog
  if @history.undo(edit restored) { put(restored, "Undone.") }
}

pub fn redo() {
  var restored = copy @catalog
  if @history.redo(edit restored) { put(restored, "Redone.") }
}

fn put(next: Catalog, done: Str) {
  before = copy @catalog
  @saved.set(next)
  report(before, done)
}

fn explain(refusal: Refusal) -> Text {
  match refusal {
    :problem(problem) => problem_text(problem)
    :contradiction(found) => {
      @refused = found
      "That contradicts what's known of {found.notebook.objects[found.object].name}."
    }
  }
}

fn report(before: Catalog, done: Str) {
  changes = changes_between(before, @catalog)
  toasts.show(changes.report(done), kind: if changes.settled > 0 { :success } else { :info })
}
