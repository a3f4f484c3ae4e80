// Adds a theorem, or changes one.
import unicode
import ../rules/logic { PropertyId, Theorem, TheoremId }
import ../rules/notebook { Edit, Notebook }
import ../rules/picks { Pick, Picks }
import ../rules/stops { Stop }
import ../rules/wording { visible_name, with_and }
import ../store
import ./edited_theorem { edited_theorem }
import ./editing { Incomplete, form_editor }
import ./form_dialog { FormDialog }
import ./property_picker { PropertyPicker }

pub view TheoremDialog(id: TheoremId? = none, on.close) {
  live editor = form_editor()
  live edited = edited_theorem(id, @editor, on.deleted: on.close())
  var picks = Picks(@edited.theorem, store.notebook)
  var unpicked = ""
  var note: Text = @edited.theorem?.note else ""
  var problem: Text? = none
  live conclusion_number = @picks.shown_conclusion(store.notebook).map(it => Int(it))
  live heading = if @edited.target is some(known) {
    "Edit theorem {Int(known)}"
  } else {
    "New theorem"
  }

  live is_changed = @picks.premise_ids() != (@edited.theorem?.premises else [])
    or not @unpicked.is_blank()
    or @picks.conclusion?.id != @edited.theorem?.conclusion
    or @note != (@edited.theorem?.note else "")

  fn decide() -> Edit fails Incomplete | Stop {
    lost = @picks.take_lost(store.notebook)
    if not lost.is_empty() {
      fail Stop.lost_picks(news(lost, @edited.target, @editor.seen, store.notebook))
    }

    // With a premise left out, the theorem would say more than the member did.
    if not @unpicked.is_blank() {
      fail Incomplete(
        "“{@unpicked.trim()}” hasn't been picked. Pick a property from the list, or erase it."
      )
    }

    premises = @picks.premise_ids()
    if premises.is_empty() { fail Incomplete("Pick at least one premise.") }
    conclusion = @picks.conclusion?.id else fail Incomplete("Pick a conclusion.")
    if premises.has(conclusion) { fail Incomplete("The conclusion is one of the premises.") }
    :save_theorem(@edited.target, Theorem { premises, conclusion, note: unicode.trim(@note) })
  }

  fn save() {
    @problem = @editor.save("Theorem saved.", () => decide())
    if @problem is not none { return }
    @edited.show_the_saved()
    on.close()
  }

  <FormDialog
    heading={@heading}
    problem={@problem}
    is_changed={@is_changed}
    on.save={save()}
    on.close={on.close()}
    on.input={@problem = none}
  >
    <div class="stack picker">
      <label for="premises">"Whatever has all of"</label>
      <PropertyPicker
        id="premises"
        chosen={@picks.premise_ids()}
        on.change={
          @picks.set_premises(value, store.notebook)
          @problem = none
        }
        on.search={@unpicked = value}
      />
    </div>
    <label>
      "Also has"
      <select
        value={@conclusion_number}
        on.change={@picks.set_conclusion(value.map(it => PropertyId(it)), store.notebook)}
      >
        <option value="">"Pick a property"</option>
        for property, about in store.notebook.properties {
          <option value="{Int(property)}">{about.name}</option>
        }
      </select>
    </label>
    <label>"Proof or source (optional)" <textarea value={edit @note}></textarea></label>
  </FormDialog>
}

// What another tab has done to the picks, and to the theorem that's being edited.
fn news(lost: [Pick], id: TheoremId?, seen: Notebook, now: Notebook) -> Text {
  var deeds = Set.of(lost).keys().map(pick => {
    deed = if pick.is_shown(now) { "renamed or replaced" } else { "deleted" }
    "{deed} “{visible_name(pick.name)}”"
  })

  if id is some(known) and seen.theorems.get(known) != now.theorems.get(known) {
    deed = if now.theorems.has(known) { "changed" } else { "deleted" }
    deeds.push("{deed} theorem {Int(known)}")
  }

  "It has {with_and(deeds)}."
}
