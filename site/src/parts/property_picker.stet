import text_search
import widgets/combobox
import ../rules/logic { PropertyId }
import ../store

// Picks any number of properties by typing. `id` is for the caller's `<label for>`, and `on.search`
// is given the text that's in the field and hasn't been picked.
pub view PropertyPicker(
  id: HtmlName,
  chosen: [PropertyId],
  on.change: List<PropertyId>,
  on.search: Text,
) {
  var typed = ""
  live matching = best_first(@typed.trim())

  <combobox.MultiSelect
    id={id}
    placeholder="Type a property"
    chosen={chosen.filter_map(it => option_for(it))}
    options={@matching.filter_map(it => option_for(it))}
    on.search={
      @typed = value
      on.search(value)
    }
    on.change={on.change(value.filter_map(option => PropertyId(try option.value.to_int())))}
  />
}

fn option_for(id: PropertyId) -> combobox.Option? {
  combobox.Option { value: "{Int(id)}", label: (try store.notebook.properties.get(id)).name }
}

// Enter picks the first, so "domain" has to come before "Dedekind domain".
fn best_first(typed: Str) -> List<PropertyId> {
  matching = store.notebook.properties.filter((_, it) => text_search.contains(it.name, typed))
  wanted = text_search.fold(typed)
  matching.keys().sorted_by(id => {
    name = text_search.fold(matching[id].name)
    (name != wanted, not name.starts_with(wanted))
  })
}
