// What can be wrong with a notebook apart from a contradiction. Edits and opened files are held to
// the same checks.
import unicode
import ./logic { PropertyId }
import ./notebook { Notebook, Problem }

pub fn find_flaw(notebook: Notebook) -> Problem? {
  if not is_numbered_well(notebook) or has_repeats(notebook) { return :damaged }
  if not knows_its_properties(notebook) { return :gone }
  if unicode.trim(notebook.title).is_empty() { return :blank_name }

  // Case counts in an object's name, since the group SO(3) isn't the algebra so(3).
  objects = notebook.objects.map((_, object) => copy object.name)
  if flaw_in_names(objects, name => unicode.nfc(name)) is some(problem) { return problem }
  properties = notebook.properties.map((_, property) => copy property.name)
  flaw_in_names(properties, name => unicode.name_key(name))
}

fn is_numbered_well(notebook: Notebook) -> Bool {
  [notebook.last_property, notebook.last_theorem, notebook.last_object].all(last => last >= 0)
    and notebook.properties.all((id, _) => 1 <= Int(id) <= notebook.last_property)
    and notebook.theorems.all((id, _) => 1 <= Int(id) <= notebook.last_theorem)
    and notebook.objects.all((id, _) => 1 <= Int(id) <= notebook.last_object)
}

// The page can't make any of these, but a file that's written by hand may have them.
fn has_repeats(notebook: Notebook) -> Bool {
  repeats(notebook.pinned)
    or notebook.theorems.any((_, theorem) => repeats(theorem.premises))
    or notebook.objects.any((_, object) => repeats(object.entries.map(it => it.fact.property)))
}

fn repeats<T: Key + Copy>(items: [T]) -> Bool { Set.of(items).size < items.size }

fn knows_its_properties(notebook: Notebook) -> Bool {
  var named = List<PropertyId>()
  for _, theorem in notebook.theorems { named += theorem.premises + [theorem.conclusion] }
  for _, object in notebook.objects { named += object.entries.map(entry => entry.fact.property) }
  for question in notebook.pinned { named += question.has + question.lacks }
  named.all(id => notebook.properties.has(id))
}

fn flaw_in_names(names: [Text], key_of: fn(Str) -> Text) -> Problem? {
  var seen = Map<Text, Text>()
  for name in names {
    if unicode.trim(name).is_empty() { return :blank_name }
    if seen.put(key_of(name), name) is some(earlier) { return :name_taken(earlier) }
  }

  none
}
