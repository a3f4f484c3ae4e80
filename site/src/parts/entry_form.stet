// Enters, corrects or deletes one fact.
import icons { Icon }
import unicode
import ../rules/logic { Fact, PropertyId }
import ../rules/notebook { Cell, Entry, ObjectId }
import ../store
import ./editing { edit_from_button }
import ./stoppable_button { StoppableButton }

// Enters a fact, with the note that has been typed for it. A saved note argues for the old answer,
// so it's dropped unless it has been rewritten.
pub fn enter_with_draft(object: ObjectId, fact: Fact, done: Str) {
  cell = Cell { object, property: fact.property }
  typed = unicode.trim(store.notes.typed_in(cell) else "")
  is_old = store.notebook.objects.get(object)?.entry(fact.property)?.note == typed
  entry = Entry { fact, note: if is_old { "" } else { typed } }
  if edit_from_button(:enter(object, entry), done) { store.notes.set(cell, none) }
}

pub view EntryForm(object: ObjectId, property: PropertyId) {
  entry = store.notebook.objects.get(object)?.entry(property)

  <div class="entry" tabindex="-1">
    <Fields key={(object, property, entry)} object={object} property={property} entry={entry}/>
  </div>
}

view Fields(object: ObjectId, property: PropertyId, entry: Entry?) {
  live note: Text = store.notes.typed_in(Cell { object, property }) else entry?.note else ""
  live is_note_changed = unicode.trim(@note) != unicode.trim(entry?.note else "")

  fn keep_draft(typed: Str) {
    store.notes.set(
      Cell { object, property },
      if typed == (entry?.note else "") { none } else { typed },
    )
  }

  fn enter(holds: Bool, done: Str) { enter_with_draft(object, Fact { property, holds }, done) }

  fn delete() {
    edit_from_button(:retract(object, property), "Entry deleted.")
  }

  <form
    class="stack"
    on.submit={
      if entry is some(saved) and @is_note_changed { enter(saved.fact.holds, "Note saved.") }
    }
  >
    <input
      aria-label="Note"
      placeholder="How do you know? (optional)"
      autocomplete="off"
      value={@note}
      on.input={keep_draft(value)}
    />
    <div class="row">
      if entry is some(saved) {
        <StoppableButton disabled={not @is_note_changed}>"Save note"</StoppableButton>
        <StoppableButton type="button" on.press={enter(not saved.fact.holds, "Answer changed.")}>
          if saved.fact.holds { "Change to no" } else { "Change to yes" }
        </StoppableButton>
        <StoppableButton type="button" class="ghost danger" on.press={delete()}>
          "Delete entry"
        </StoppableButton>
      } else {
        <button type="button" class="yes" on.click={enter(true, "Entered.")}>
          <Icon name={icons.check}/>"Enter yes"
        </button>
        <button type="button" class="no" on.click={enter(false, "Entered.")}>
          <Icon name={icons.x}/>"Enter no"
        </button>
      }
    </div>
  </form>
}
