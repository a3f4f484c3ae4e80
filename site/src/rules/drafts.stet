// The notes that have been typed and not saved. Each waits in its cell while the member looks at
// something else. A cell is known by its numbers, which can come to mean something else, so the
// notes have to follow each change to the notebook.
import ./notebook { Cell, Edit, Entry, Notebook }
import ./unseen { is_same_cell }

// Undo and Redo have the cause of the step that they take back or make again.
pub type Cause = own_edit | replacement | other_tab

pub type Drafts {
  pub readonly notebook: Notebook,
  pub readonly notes: Map<Cell, Text>,
  // Another tab saved these cells' entries while a note waited, and the member hasn't been told.
  contested: List<Cell> = [],
}
  // No note waits for an object or a property that's gone.
  claim every cell, _ in @notes { has_cell(@notebook, cell) }

fn has_cell(notebook: Notebook, cell: Cell) -> Bool {
  notebook.objects.has(cell.object) and notebook.properties.has(cell.property)
}

fn entry_in(notebook: Notebook, cell: Cell) -> Entry? {
  notebook.objects.get(cell.object)?.entry(cell.property)
}

pub fn Drafts.new(notebook: Notebook) -> Drafts { Drafts { notebook, notes: Map() } }

// With no text, the cell's note no longer waits.
pub fn Drafts.set(edit self, cell: Cell, typed: Text?) {
  claim identical(@notebook, old @notebook) and @contested == old @contested
  claim if has_cell(@notebook, cell) { @notes.get(cell) == typed }
  claim every other: Cell {
    other == cell or @notes.get(other) == (old @notes).get(other)
  }

  if typed is some(text) and has_cell(@notebook, cell) {
    @notes[cell] = text
  } else {
    _ = @notes.swap_remove(cell)
  }
}

pub fn Drafts.follow(edit self, next: Notebook, cause: Cause) {
  claim identical(@notebook, next)

  // No note moves or changes. None outlasts a replacement, or another tab's renaming.
  claim every cell, note in @notes {
    (old @notes).get(cell) == note
      and cause is not :replacement
      and (cause is :own_edit or have_same_names(old @notebook, next, cell))
  }

  claim every cell, _ in old @notes {
    if cause is :own_edit and has_cell(next, cell) { @notes.has(cell) }
  }

  // A note that goes on waiting over an entry is contested just if another tab has saved there.
  claim every cell, _ in @notes {
    @contested.has(cell)
      == (entry_in(next, cell) is not none
        and ((old @contested).has(cell)
          or (cause is :other_tab and entry_in(next, cell) != entry_in(old @notebook, cell))))
  }

  claim every cell in @contested { (old @contested).has(cell) or @notes.has(cell) }

  was = replace(edit @notebook, copy next)
  @notes.retain((cell, _) => outlasts(cell, cause, was, next))
  if cause is :other_tab {
    @contested += @notes.keys().filter(cell => entry_in(next, cell) != entry_in(was, cell))
  }

  @contested.retain(cell => outlasts(cell, cause, was, next) and entry_in(next, cell) is not none)
}

fn outlasts(cell: Cell, cause: Cause, was: Notebook, next: Notebook) -> Bool {
  has_cell(next, cell) and match cause {
    :own_edit => true
    :replacement => false
    :other_tab => is_same_cell(cell.object, cell.property, was, next)
  }
}

// Whether to stop an edit, and tell the member of the entry that it would replace or delete.
pub fn Drafts.stops(edit self, change: Edit) -> Bool {
  claim result == any cell in old @contested { is_edit_of(change, cell) }
  claim identical(@notebook, old @notebook) and identical(@notes, old @notes)

  // The second try goes ahead, and the other cells' news is kept.
  claim every cell: Cell {
    @contested.has(cell) == ((old @contested).has(cell) and not is_edit_of(change, cell))
  }

  cell = match change {
    :enter(object, entry) => Cell { object, property: entry.fact.property }
    :retract(object, property) => Cell { object, property }
    else => return false
  }

  is_contested = @contested.has(cell)
  @contested.retain(other => other != cell)
  is_contested
}

spec fn is_edit_of(change: Edit, cell: Cell) -> Bool {
  change == :retract(cell.object, cell.property)
    or (change is :enter(id, entry) and id == cell.object and entry.fact.property == cell.property)
}

spec fn have_same_names(a: Notebook, b: Notebook, cell: Cell) -> Bool {
  a.objects.get(cell.object)?.name == b.objects.get(cell.object)?.name
    and a.properties.get(cell.property)?.name == b.properties.get(cell.property)?.name
}

// Whether leaving the page would lose some typing.
pub fn Drafts.has_unsaved(self) -> Bool {
  @notes.any((cell, typed) => typed != (entry_in(@notebook, cell)?.note else ""))
}
