// What can be wrong with a notebook apart from a contradiction. Edits and opened files are refused
// for a flaw or for clutter. The page once let files with clutter in, and a browser may still hold
// one, so what's saved there is only checked for flaws.
import unicode
import ./notebook { Notebook, Problem, Question, are_same_theorem }
import ./well_formed {
  are_different_questions, has_no_loose_ends, has_nothing_twice, has_sound_numbers, is_blank,
  is_tidy, is_well_formed, points_at_clutter,
}

pub fn find_flaw(notebook: Notebook) -> Problem? {
  claim (result is none) == is_well_formed(notebook)

  if not is_numbered_well(notebook) or has_repeats(notebook) { return :damaged }
  if not knows_its_properties(notebook) { return :gone }
  if unicode.trim(notebook.title).is_empty() { return :blank_name }

  // Case counts in an object's name, since the group SO(3) isn't the algebra so(3).
  objects = notebook.objects.map((_, object) => copy object.name)
  if flaw_in_names(objects, name => unicode.nfc(name)) is some(problem) { return problem }
  properties = notebook.properties.map((_, property) => copy property.name)
  flaw_in_names(properties, name => unicode.name_key(name))
}

pub fn find_clutter(notebook: Notebook) -> Problem? {
  claim if is_well_formed(notebook) { (result is none) == is_tidy(notebook) }
  claim if result is some(problem) { points_at_clutter(problem, notebook) }

  counters = [notebook.last_property, notebook.last_theorem, notebook.last_object]
  if counters.has(Int.max_value()) { return :out_of_numbers }
  if repeats_a_theorem(notebook) or repeats_a_question(notebook.pinned) { return :damaged }
  if notebook.pinned.any(it => repeats(it.has) or repeats(it.lacks)) { return :damaged }
  if notebook.pinned.any(it => it.has.is_empty() and it.lacks.is_empty()) { return :empty_question }
  objects = notebook.objects.map((_, object) => copy object.name)
  flaw_in_names(objects, name => unicode.nfc(unicode.trim(name)))
}

fn repeats_a_theorem(notebook: Notebook) -> Bool {
  notebook.theorems.any((id, theorem) => {
    notebook.theorems.any((other_id, other) => id != other_id and are_same_theorem(theorem, other))
  })
}

fn repeats_a_question(questions: [Question]) -> Bool {
  claim result == not are_different_questions(questions)

  for at, question in questions {
    if questions[..at].any(earlier => earlier.is_same_as(question)) { return true }
  }

  false
}

fn is_numbered_well(notebook: Notebook) -> Bool {
  claim result == has_sound_numbers(notebook)

  [notebook.last_property, notebook.last_theorem, notebook.last_object].all(last => last >= 0)
    and notebook.properties.all((id, _) => 1 <= Int(id) <= notebook.last_property)
    and notebook.theorems.all((id, _) => 1 <= Int(id) <= notebook.last_theorem)
    and notebook.objects.all((id, _) => 1 <= Int(id) <= notebook.last_object)
}

// The page can't make any of these, but a file that's written by hand may have them.
fn has_repeats(notebook: Notebook) -> Bool {
  claim result == not has_nothing_twice(notebook)

  repeats(notebook.pinned)
    or notebook.theorems.any((_, theorem) => repeats(theorem.premises))
    or notebook.objects.any((_, object) => repeats(object.entries.map(it => it.fact.property)))
}

fn repeats<T: Key + Copy>(items: [T]) -> Bool { Set.of(items).size < items.size }

fn knows_its_properties(notebook: Notebook) -> Bool {
  claim result == has_no_loose_ends(notebook)

  known = notebook.properties
  notebook.theorems.all(
    (_, it) => it.premises.all(id => known.has(id)) and known.has(it.conclusion)
  )
    and notebook.objects.all((_, it) => it.entries.all(entry => known.has(entry.fact.property)))
    and notebook.pinned.all(
      it => it.has.all(id => known.has(id)) and it.lacks.all(id => known.has(id))
    )
}

fn flaw_in_names(names: [Text], key_of: fn(Str) -> Text) -> Problem? {
  claim (result is none) == every at in 0..names.size {
    not is_blank(names[at]) and every before in 0..at { key_of(names[before]) != key_of(names[at]) }
  }

  var seen = Map<Text, Text>()
  for done, name in names {
    invariant every at in 0..done { seen.has(key_of(names[at])) }
    invariant every key, _ in seen {
      any at in 0..done { key_of(names[at]) == key }
    }

    invariant every at in 0..done {
      not is_blank(names[at])
        and every before in 0..at { key_of(names[before]) != key_of(names[at]) }
    }

    if unicode.trim(name).is_empty() { return :blank_name }
    if seen.put(key_of(name), name) is some(earlier) { return :name_taken(earlier) }
  }

  none
}
