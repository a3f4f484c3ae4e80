// What can be wrong with a notebook apart from a contradiction. Edits and opened files are refused
// for a flaw or for clutter. The page once let files with clutter in, and a browser may still hold
// one, so what's saved there is only checked for flaws.
import unicode
import ./effects { ask_the_same, say_the_same }
import ./logic { PropertyId, TheoremId, Theorems }
import ./names { looks_blank, object_key, property_key }
import ./notebook { Notebook, ObjectId, Problem, Question, are_same_theorem }
import ./well_formed {
  are_different_questions, has_clear_names, has_clear_new_names, has_no_loose_ends,
  has_nothing_twice, has_sound_numbers, is_blank, is_clear_object_name, is_clear_property_name,
  is_tidy, is_well_formed, points_at_clutter,
}

pub fn find_flaw(notebook: Notebook) -> Problem? {
  claim (result is none) == is_well_formed(notebook)

  if not is_numbered_well(notebook) or has_repeats(notebook) { return :damaged }
  if not knows_its_properties(notebook) { return :gone }
  if unicode.trim(notebook.title).is_empty() { return :blank_name }

  // Case counts in an object's name, since the group SO(3) isn't the algebra so(3).
  objects = notebook.objects.map((_, object) => copy object.name)
  if flaw_in_names(objects, name => unicode.nfc(name)) is some(problem) { return problem }
  properties = notebook.properties.map((_, property) => copy property.name)
  flaw_in_names(properties, name => unicode.name_key(name))
}

pub fn find_clutter(notebook: Notebook) -> Problem? {
  claim if is_well_formed(notebook) { (result is none) == is_tidy(notebook) }
  claim if result is some(problem) { points_at_clutter(problem, notebook) }

  counters = [notebook.last_property, notebook.last_theorem, notebook.last_object]
  if counters.has(Int.max_value()) { return :out_of_numbers }
  if find_twin_theorems(notebook.theorems) is some((first, second)) {
    return :twin_theorems(first, second)
  }

  // A question is told by its properties' names, so they have to be there.
  if not knows_its_properties(notebook) { return :gone }
  if find_repeated_question(notebook.pinned) is some(at) {
    return :repeated_question(notebook.pinned[at])
  }

  if notebook.pinned.first_where(it => repeats(it.has) or repeats(it.lacks)) is some(question) {
    return :repeats_a_property(question)
  }

  if notebook.pinned.any(it => it.has.is_empty() and it.lacks.is_empty()) { return :empty_question }
  find_name_clutter(notebook)
}

fn find_name_clutter(notebook: Notebook) -> Problem? {
  claim if is_well_formed(notebook) { (result is none) == has_clear_names(notebook) }
  claim if result is some(problem) { points_at_clutter(problem, notebook) }

  if looks_blank(notebook.title) { return :blank_title }
  if notebook.objects.keys().first_where(id => looks_blank(notebook.objects[id].name)) is some(id) {
    return :blank_object(id)
  }

  if notebook.properties.keys().first_where(id => looks_blank(notebook.properties[id].name))
      is some(id) {
    return :blank_property(id)
  }

  objects = notebook.objects.map((_, object) => copy object.name)
  if flaw_in_names(objects, name => object_key(name)) is some(problem) { return problem }
  properties = notebook.properties.map((_, property) => copy property.name)
  flaw_in_names(properties, name => property_key(name))
}

// Looks only at the names that an edit has given, so that it serves for a notebook with clutter.
pub fn find_unclear_name(after: Notebook, before: Notebook) -> Problem? {
  claim (result is none) == has_clear_new_names(after, before)

  if after.title != before.title and looks_blank(after.title) { return :blank_name }
  for id, object in after.objects {
    if before.objects.get(id) is some(was) and is_kept(object.name, was.name) { continue }
    if flaw_in_object_name(after, id, object.name) is some(problem) { return problem }
  }

  for id, property in after.properties {
    if before.properties.get(id) is some(was) and is_kept(property.name, was.name) { continue }
    if flaw_in_property_name(after, id, property.name) is some(problem) { return problem }
  }

  none
}

fn flaw_in_object_name(notebook: Notebook, id: ObjectId, name: Str) -> Problem? {
  claim (result is none) == is_clear_object_name(notebook, id, name)

  if looks_blank(name) { return :blank_name }
  for other_id, other in notebook.objects {
    if id != other_id and object_key(name) == object_key(other.name) {
      return :name_taken(other.name)
    }
  }

  none
}

fn flaw_in_property_name(notebook: Notebook, id: PropertyId, name: Str) -> Problem? {
  claim (result is none) == is_clear_property_name(notebook, id, name)

  if looks_blank(name) { return :blank_name }
  for other_id, other in notebook.properties {
    if id != other_id and property_key(name) == property_key(other.name) {
      return :name_taken(other.name)
    }
  }

  none
}

// Saving a new description trims the name too.
fn is_kept(name: Str, was: Str) -> Bool { name == was or name == unicode.trim(was) }

fn find_twin_theorems(theorems: Theorems) -> (TheoremId, TheoremId)? {
  claim match result {
    none => every id, theorem in theorems {
      every other_id, other in theorems { id == other_id or not say_the_same(theorem, other) }
    }
    some((id, other_id)) => id != other_id
      and theorems.get(id) is some(theorem)
      and theorems.get(other_id) is some(other)
      and say_the_same(theorem, other)
  }

  for id, theorem in theorems {
    for other_id, other in theorems {
      if id != other_id and are_same_theorem(theorem, other) { return (id, other_id) }
    }
  }

  none
}

// Returns the position of a question that an earlier one has asked.
fn find_repeated_question(questions: [Question]) -> Int? {
  claim (result is none) == are_different_questions(questions)
  claim if result is some(at) {
    0 <= at < questions.size
      and any before in 0..at { ask_the_same(questions[before], questions[at]) }
  }

  for at, question in questions {
    if questions[..at].any(earlier => earlier.is_same_as(question)) { return at }
  }

  none
}

fn is_numbered_well(notebook: Notebook) -> Bool {
  claim result == has_sound_numbers(notebook)

  [notebook.last_property, notebook.last_theorem, notebook.last_object].all(last => last >= 0)
    and notebook.properties.all((id, _) => 1 <= Int(id) <= notebook.last_property)
    and notebook.theorems.all((id, _) => 1 <= Int(id) <= notebook.last_theorem)
    and notebook.objects.all((id, _) => 1 <= Int(id) <= notebook.last_object)
}

// The page can't make any of these, but a file that's written by hand may have them.
fn has_repeats(notebook: Notebook) -> Bool {
  claim result == not has_nothing_twice(notebook)

  repeats(notebook.pinned)
    or notebook.theorems.any((_, theorem) => repeats(theorem.premises))
    or notebook.objects.any((_, object) => repeats(object.entries.map(it => it.fact.property)))
}

fn repeats<T: Key + Copy>(items: [T]) -> Bool { Set.of(items).size < items.size }

fn knows_its_properties(notebook: Notebook) -> Bool {
  claim result == has_no_loose_ends(notebook)

  known = notebook.properties
  notebook.theorems.all(
    (_, it) => it.premises.all(id => known.has(id)) and known.has(it.conclusion)
  )
    and notebook.objects.all((_, it) => it.entries.all(entry => known.has(entry.fact.property)))
    and notebook.pinned.all(
      it => it.has.all(id => known.has(id)) and it.lacks.all(id => known.has(id))
    )
}

fn flaw_in_names(names: [Text], key_of: fn(Str) -> Text) -> Problem? {
  claim (result is none) == every at in 0..names.size {
    not is_blank(names[at]) and every before in 0..at { key_of(names[before]) != key_of(names[at]) }
  }

  claim if result is some(problem) { problem is :blank_name | :name_taken(_) }

  var seen = Map<Text, Text>()
  for done, name in names {
    invariant every at in 0..done { seen.has(key_of(names[at])) }
    invariant every key, _ in seen {
      any at in 0..done { key_of(names[at]) == key }
    }

    invariant every at in 0..done {
      not is_blank(names[at])
        and every before in 0..at { key_of(names[before]) != key_of(names[at]) }
    }

    if unicode.trim(name).is_empty() { return :blank_name }
    if seen.put(key_of(name), name) is some(earlier) { return :name_taken(earlier) }
  }

  none
}
