// Enters, corrects or deletes one fact.
import icons { Icon }
import unicode
import ../rules/logic { Fact, PropertyId }
import ../rules/notebook { Entry, ObjectId }
import ../store

pub view EntryForm(object: ObjectId, property: PropertyId) {
  entry = store.notebook.objects.get(object)?.entry(property)

  // The key keeps a half-written note from following the form to another fact.
  <div class="entry" tabindex="-1">
    <Fields key={(object, property, entry)} object={object} property={property} entry={entry}/>
  </div>
}

view Fields(object: ObjectId, property: PropertyId, entry: Entry?) {
  var note: Text = entry?.note else ""
  live is_note_changed = unicode.trim(@note) != (entry?.note else "")

  fn enter(holds: Bool, reason: Str, done: Str) {
    store.make(
      :enter(object, Entry { fact: Fact { property, holds }, note: unicode.trim(reason) }),
      done,
    )
  }

  // The old note argues for the old answer, so it's dropped unless it has been rewritten.
  fn reverse_answer(holds: Bool) {
    enter(not holds, if @is_note_changed { @note } else { "" }, "Answer changed.")
  }

  <form
    class="stack"
    on.submit={if entry is some(saved) { enter(saved.fact.holds, @note, "Note saved.") }}
  >
    <input
      aria-label="Note"
      placeholder="How do you know? (optional)"
      autocomplete="off"
      value={edit @note}
    />
    <div class="row">
      if entry is some(saved) {
        <button disabled={not @is_note_changed}>"Save note"</button>
        <button type="button" on.click={reverse_answer(saved.fact.holds)}>
          if saved.fact.holds { "Change to no" } else { "Change to yes" }
        </button>
        <button
          type="button"
          class="ghost danger"
          on.click={store.make(:retract(object, property), "Entry deleted.")}
        >
          "Delete entry"
        </button>
      } else {
        <button type="button" class="yes" on.click={enter(true, @note, "Entered.")}>
          <Icon name={icons.check}/>"Enter yes"
        </button>
        <button type="button" class="no" on.click={enter(false, @note, "Entered.")}>
          <Icon name={icons.x}/>"Enter no"
        </button>
      }
    </div>
  </form>
}
