// The notes that have been typed and not saved. Each waits in its cell while the member looks at
// something else. A cell is known by its numbers, which can come to mean something else, so the
// notes have to follow each change to the notebook.
import ./logic { PropertyId }
import ./notebook { Notebook, ObjectId }
import ./unseen { is_same_cell }

pub data Cell { object: ObjectId, property: PropertyId }

// Undo and Redo have the cause of the step that they take back or make again.
pub type Cause = own_edit | replacement | other_tab

pub type Drafts { pub readonly notebook: Notebook, pub readonly notes: Map<Cell, Text> }
  // No note waits for an object or a property that's gone.
  claim every cell, _ in @notes { has_cell(@notebook, cell) }

fn has_cell(notebook: Notebook, cell: Cell) -> Bool {
  notebook.objects.has(cell.object) and notebook.properties.has(cell.property)
}

pub fn Drafts.new(notebook: Notebook) -> Drafts { Drafts { notebook, notes: Map() } }

// With no text, the cell's note no longer waits.
pub fn Drafts.set(edit self, cell: Cell, typed: Text?) {
  claim identical(@notebook, old @notebook)
  claim if has_cell(@notebook, cell) { @notes.get(cell) == typed }
  claim every other: Cell {
    other == cell or @notes.get(other) == (old @notes).get(other)
  }

  if typed is some(text) and has_cell(@notebook, cell) {
    @notes[cell] = text
  } else {
    _ = @notes.swap_remove(cell)
  }
}

pub fn Drafts.follow(edit self, next: Notebook, cause: Cause) {
  claim identical(@notebook, next)

  // No note moves or changes. None outlasts a replacement, or another tab's renaming.
  claim every cell, note in @notes {
    (old @notes).get(cell) == note
      and cause is not :replacement
      and (cause is :own_edit or have_same_names(old @notebook, next, cell))
  }

  claim every cell, _ in old @notes {
    if cause is :own_edit and has_cell(next, cell) { @notes.has(cell) }
  }

  was = replace(edit @notebook, copy next)
  @notes.retain(
    (cell, _) => has_cell(next, cell) and match cause {
      :own_edit => true
      :replacement => false
      :other_tab => is_same_cell(cell.object, cell.property, was, next)
    }
  )
}

spec fn have_same_names(a: Notebook, b: Notebook, cell: Cell) -> Bool {
  a.objects.get(cell.object)?.name == b.objects.get(cell.object)?.name
    and a.properties.get(cell.property)?.name == b.properties.get(cell.property)?.name
}

// Whether leaving the page would lose some typing.
pub fn Drafts.has_unsaved(self) -> Bool {
  @notes.any(
    (cell, typed) => typed != (@notebook.objects[cell.object].entry(cell.property)?.note else "")
  )
}
