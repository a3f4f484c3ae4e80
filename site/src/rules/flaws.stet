// What can be wrong with a notebook apart from a contradiction. Edits and opened files are refused
// for a flaw or for clutter. The page once let files with clutter in, and a browser may still hold
// one, so what's saved there is only checked for flaws.
//
// That's why names are compared by two rules. Clutter goes by today's, which is in names.stet and
// sees through odd spaces and invisible characters. A flaw goes by the older one, which doesn't.
import unicode
import ./effects { ask_the_same, say_the_same }
import ./logic { PropertyId, TheoremId, Theorems }
import ./names { has_nothing_to_see, object_key, property_key }
import ./notebook { Notebook, ObjectId, Problem, Question, are_same_theorem }
import ./well_formed {
  are_different_questions, has_clear_names, has_clear_new_names, has_no_loose_ends,
  has_nothing_twice, has_sound_numbers, is_all_white_space, is_tidy, is_well_formed,
  points_at_clutter,
}

// This keeps the older rule for names on purpose. With today's, a catalog that was saved with both
// "Weyl algebra" and "Weyl  algebra" could no longer be read.
pub fn find_flaw(notebook: Notebook) -> Problem? {
  claim (result is none) == is_well_formed(notebook)

  if not is_numbered_well(notebook) or has_repeats(notebook) { return :damaged }
  if not knows_its_properties(notebook) { return :gone }
  if unicode.trim(notebook.title).is_empty() { return :blank_name }
  objects = notebook.objects.map((_, object) => copy object.name)
  if find_blank_or_twin(objects, name => unicode.nfc(name)) is some(problem) { return problem }
  properties = notebook.properties.map((_, property) => copy property.name)
  find_blank_or_twin(properties, name => unicode.name_key(name))
}

pub fn find_clutter(notebook: Notebook) -> Problem? {
  claim if is_well_formed(notebook) { (result is none) == is_tidy(notebook) }
  claim if result is some(problem) { points_at_clutter(problem, notebook) }

  counters = [notebook.last_property, notebook.last_theorem, notebook.last_object]
  if counters.has(Int.max_value()) { return :out_of_numbers }
  if find_twin_theorems(notebook.theorems) is some((first, second)) {
    return :twin_theorems(first, second)
  }

  // A question is told by its properties' names, so they have to be there.
  if not knows_its_properties(notebook) { return :gone }
  if find_repeated_question(notebook.pinned) is some(at) {
    return :repeated_question(notebook.pinned[at])
  }

  if notebook.pinned.first_where(it => repeats(it.has) or repeats(it.lacks)) is some(question) {
    return :repeats_a_property(question)
  }

  if notebook.pinned.any(it => it.has.is_empty() and it.lacks.is_empty()) { return :empty_question }
  find_name_clutter(notebook)
}

fn find_name_clutter(notebook: Notebook) -> Problem? {
  claim if is_well_formed(notebook) { (result is none) == has_clear_names(notebook) }
  claim if result is some(problem) { points_at_clutter(problem, notebook) }

  if has_nothing_to_see(notebook.title) { return :blank_title }
  if notebook.objects.keys().first_where(id => has_nothing_to_see(notebook.objects[id].name))
      is some(id) {
    return :blank_object(id)
  }

  if notebook.properties.keys().first_where(id => has_nothing_to_see(notebook.properties[id].name))
      is some(id) {
    return :blank_property(id)
  }

  objects = notebook.objects.map((_, object) => copy object.name)
  if find_blank_or_twin(objects, name => object_key(name)) is some(problem) { return problem }
  properties = notebook.properties.map((_, property) => copy property.name)
  find_blank_or_twin(properties, name => property_key(name))
}

// Looks only at the names that an edit has given, so that it serves for a notebook with clutter.
pub fn find_unclear_name(after: Notebook, before: Notebook) -> Problem? {
  claim (result is none) == has_clear_new_names(after, before)

  if after.title != before.title and has_nothing_to_see(after.title) { return :blank_name }
  for id, object in after.objects {
    if before.objects.get(id) is some(was) and is_kept(object.name, was.name) { continue }
    if clutter_in_name(object.name, id, after.objects, it => it.name, name => object_key(name))
        is some(problem) {
      return problem
    }
  }

  for id, property in after.properties {
    if before.properties.get(id) is some(was) and is_kept(property.name, was.name) { continue }
    if clutter_in_name(
      property.name,
      id,
      after.properties,
      it => it.name,
      name => property_key(name),
    ) is some(problem) {
      return problem
    }
  }

  none
}

// `name` is that of `id`, which is one of `all` the objects or properties.
fn clutter_in_name<Id: Key + Copy, T>(
  name: Str,
  id: Id,
  all: Map<Id, T>,
  name_of: fn(T) -> Str,
  key_of: fn(Str) -> Text,
) -> Problem? {
  claim (result is none)
    == (not has_nothing_to_see(name)
      and every other_id, other in all { id == other_id or key_of(name) != key_of(name_of(other)) })

  if has_nothing_to_see(name) { return :blank_name }
  for other_id, other in all {
    if id != other_id and key_of(name) == key_of(name_of(other)) {
      return :name_taken(name_of(other))
    }
  }

  none
}

// Saving a new description trims the name too.
fn is_kept(name: Str, was: Str) -> Bool { name == was or name == unicode.trim(was) }

fn find_twin_theorems(theorems: Theorems) -> (TheoremId, TheoremId)? {
  claim match result {
    none => every id, theorem in theorems {
      every other_id, other in theorems { id == other_id or not say_the_same(theorem, other) }
    }
    some((id, other_id)) => id != other_id
      and theorems.get(id) is some(theorem)
      and theorems.get(other_id) is some(other)
      and say_the_same(theorem, other)
  }

  for id, theorem in theorems {
    for other_id, other in theorems {
      if id != other_id and are_same_theorem(theorem, other) { return (id, other_id) }
    }
  }

  none
}

// Returns the position of a question that an earlier one has asked.
fn find_repeated_question(questions: [Question]) -> Int? {
  claim (result is none) == are_different_questions(questions)
  claim if result is some(at) {
    0 <= at < questions.size
      and any before in 0..at { ask_the_same(questions[before], questions[at]) }
  }

  for at, question in questions {
    if questions[..at].any(earlier => earlier.is_same_as(question)) { return at }
  }

  none
}

fn is_numbered_well(notebook: Notebook) -> Bool {
  claim result == has_sound_numbers(notebook)

  [notebook.last_property, notebook.last_theorem, notebook.last_object].all(last => last >= 0)
    and notebook.properties.all((id, _) => 1 <= Int(id) <= notebook.last_property)
    and notebook.theorems.all((id, _) => 1 <= Int(id) <= notebook.last_theorem)
    and notebook.objects.all((id, _) => 1 <= Int(id) <= notebook.last_object)
}

// The page can't make any of these, but a file that's written by hand may have them.
fn has_repeats(notebook: Notebook) -> Bool {
  claim result == not has_nothing_twice(notebook)

  repeats(notebook.pinned)
    or notebook.theorems.any((_, theorem) => repeats(theorem.premises))
    or notebook.objects.any((_, object) => repeats(object.entries.map(it => it.fact.property)))
}

fn repeats<T: Key + Copy>(items: [T]) -> Bool { Set.of(items).size < items.size }

fn knows_its_properties(notebook: Notebook) -> Bool {
  claim result == has_no_loose_ends(notebook)

  known = notebook.properties
  notebook.theorems.all(
    (_, it) => it.premises.all(id => known.has(id)) and known.has(it.conclusion)
  )
    and notebook.objects.all((_, it) => it.entries.all(entry => known.has(entry.fact.property)))
    and notebook.pinned.all(
      it => it.has.all(id => known.has(id)) and it.lacks.all(id => known.has(id))
    )
}

// `key_of` says which names are the same, and so which of the two rules this goes by.
fn find_blank_or_twin(names: [Text], key_of: fn(Str) -> Text) -> Problem? {
  claim (result is none) == every at in 0..names.size {
    not is_all_white_space(names[at])
      and every before in 0..at { key_of(names[before]) != key_of(names[at]) }
  }

  claim if result is some(problem) { problem is :blank_name | :name_taken(_) }

  var seen = Map<Text, Text>()
  for done, name in names {
    invariant every at in 0..done { seen.has(key_of(names[at])) }
    invariant every key, _ in seen {
      any at in 0..done { key_of(names[at]) == key }
    }

    invariant every at in 0..done {
      not is_all_white_space(names[at])
        and every before in 0..at { key_of(names[before]) != key_of(names[at]) }
    }

    if unicode.trim(name).is_empty() { return :blank_name }
    if seen.put(key_of(name), name) is some(earlier) { return :name_taken(earlier) }
  }

  none
}
