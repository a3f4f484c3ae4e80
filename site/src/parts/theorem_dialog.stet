// Adds a theorem, or changes one.
import unicode
import ../rules/logic { PropertyId, Theorem, TheoremId }
import ../store
import ./form_dialog { FormDialog }
import ./property_picker { PropertyPicker }

pub view TheoremDialog(id: TheoremId? = none, theorem: Theorem? = none, on.close) {
  var premises: List<PropertyId> = theorem?.premises else []
  var unpicked = ""
  var conclusion_number: Int? = theorem.map(it => Int(it.conclusion))
  var note: Text = theorem?.note else ""
  var problem: Text? = none
  live editor = store.editor()
  live heading = if id is some(known) { "Edit theorem {Int(known)}" } else { "New theorem" }
  live is_changed = @premises != (theorem?.premises else [])
    or not @unpicked.is_blank()
    or @conclusion_number != theorem.map(it => Int(it.conclusion))
    or @note != (theorem?.note else "")

  fn attempt() -> Text? {
    // With a premise left out, the theorem would say more than the member did.
    if not @unpicked.is_blank() {
      return "“{@unpicked.trim()}” hasn't been picked. Pick a property from the list, or erase it."
    }

    if @premises.is_empty() { return "Pick at least one premise." }
    conclusion = PropertyId(@conclusion_number else return "Pick a conclusion.")
    if @premises.has(conclusion) { return "The conclusion is one of the premises." }
    stated = Theorem { premises: @premises, conclusion, note: unicode.trim(@note) }
    @editor.save(:save_theorem(id, stated), "Theorem saved.")
  }

  fn save() {
    @problem = attempt()
    if @problem is none { on.close() }
  }

  <FormDialog
    heading={@heading}
    problem={@problem}
    is_changed={@is_changed}
    on.save={save()}
    on.close={on.close()}
    on.input={@problem = none}
  >
    <div class="stack picker">
      <label for="premises">"Whatever has all of"</label>
      <PropertyPicker
        id="premises"
        chosen={@premises}
        on.change={(@premises, @problem) = (value, none)}
        on.search={@unpicked = value}
      />
    </div>
    <label>
      "Also has"
      <select value={edit @conclusion_number}>
        <option value="">"Pick a property"</option>
        for property, about in store.notebook.properties {
          <option value="{Int(property)}">{about.name}</option>
        }
      </select>
    </label>
    <label>"Proof or source (optional)" <textarea value={edit @note}></textarea></label>
  </FormDialog>
}
