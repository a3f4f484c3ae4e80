// The notes that wait in this tab. Their rules are in rules/drafts.stet.
import ../rules/drafts { Cause, Drafts }
import ../rules/notebook { Cell, Edit, Notebook }

// Its owner has to call `follow` after each change to the notebook.
pub helper waiting_notes(at_start: Notebook) {
  var drafts = Drafts(at_start)

  pub live has_unsaved = @drafts.has_unsaved()

  pub fn typed_in(cell: Cell) -> Text? { @drafts.notes.get(cell) }

  // With no text, the cell's note no longer waits.
  pub fn set(cell: Cell, typed: Text?) { @drafts.set(cell, typed) }

  pub fn follow(next: Notebook, cause: Cause) { @drafts.follow(next, cause) }

  // Returns true once for each entry that another tab has saved under a note.
  pub fn stops(change: Edit) -> Bool { @drafts.stops(change) }
}
