// What it is for a notebook to be well formed, and to be tidy. This is the standard that flaws.stet
// is proved against, so it calls none of that code.
import unicode
import ./effects { ask_the_same, say_the_same }
import ./logic { PropertyId, Theorem, TheoremId }
import ./names { has_nothing_to_see, object_key, property_key }
import ./notebook { Edit, Notebook, ObjectId, Problem, Question }

pub spec fn is_well_formed(notebook: Notebook) -> Bool {
  has_sound_numbers(notebook)
    and has_nothing_twice(notebook)
    and has_no_loose_ends(notebook)
    and not is_all_white_space(notebook.title)
    and has_sound_object_names(notebook)
    and has_sound_property_names(notebook)
}

// Nothing is there twice under another spelling, each question asks something, and there's a next
// number of each kind.
pub spec fn is_tidy(notebook: Notebook) -> Bool {
  opaque

  notebook.last_property < Int.max_value()
    and notebook.last_theorem < Int.max_value()
    and notebook.last_object < Int.max_value()
    and (every id, theorem in notebook.theorems {
      every other_id, other in notebook.theorems {
        id == other_id or not say_the_same(theorem, other)
      }
    })
    and are_different_questions(notebook.pinned)
    and (every question in notebook.pinned { is_well_put(question) })
    and has_clear_names(notebook)
}

// Each name has something to see, and reads differently from the others of its kind.
pub spec fn has_clear_names(notebook: Notebook) -> Bool {
  not has_nothing_to_see(notebook.title)
    and (every id, object in notebook.objects { is_clear_object_name(notebook, id, object.name) })
    and (every id, property in notebook.properties {
      is_clear_property_name(notebook, id, property.name)
    })
}

// The same, for each name that wasn't there before. One that has only been trimmed isn't new.
pub spec fn has_clear_new_names(after: Notebook, before: Notebook) -> Bool {
  (after.title == before.title or not has_nothing_to_see(after.title))
    and (every id, now in after.objects {
      (before.objects.get(id) is some(was)
          and (now.name == was.name or now.name == unicode.trim(was.name)))
        or is_clear_object_name(after, id, now.name)
    })
    and (every id, now in after.properties {
      (before.properties.get(id) is some(was)
          and (now.name == was.name or now.name == unicode.trim(was.name)))
        or is_clear_property_name(after, id, now.name)
    })
}

pub spec fn is_clear_object_name(notebook: Notebook, id: ObjectId, name: Str) -> Bool {
  not has_nothing_to_see(name) and every other_id, other in notebook.objects {
    id == other_id or object_key(name) != object_key(other.name)
  }
}

pub spec fn is_clear_property_name(notebook: Notebook, id: PropertyId, name: Str) -> Bool {
  not has_nothing_to_see(name) and every other_id, other in notebook.properties {
    id == other_id or property_key(name) != property_key(other.name)
  }
}

// The reason says where the clutter is, and it's really there. A question's properties are all in
// the notebook, so that they can be named.
pub spec fn points_at_clutter(problem: Problem, notebook: Notebook) -> Bool {
  match problem {
    :twin_theorems(first, second) => first != second
      and notebook.theorems.get(first) is some(one)
      and notebook.theorems.get(second) is some(other)
      and say_the_same(one, other)
    :repeated_question(question) => has_no_loose_ends(notebook)
      and any at in 0..notebook.pinned.size {
        notebook.pinned[at] == question
          and any before in 0..at { ask_the_same(notebook.pinned[before], question) }
      }
    :repeats_a_property(question) => has_no_loose_ends(notebook)
      and notebook.pinned.has(question)
      and not (are_distinct(question.has) and are_distinct(question.lacks))
    :empty_question => any question in notebook.pinned {
      question.has.size + question.lacks.size == 0
    }
    :out_of_numbers =>
      [notebook.last_property, notebook.last_theorem, notebook.last_object].has(Int.max_value())
    :gone => not has_no_loose_ends(notebook)
    :blank_title => has_nothing_to_see(notebook.title)
    :blank_object(id) => notebook.objects.get(id) is some(it) and has_nothing_to_see(it.name)
    :blank_property(id) => notebook.properties.get(id) is some(it) and has_nothing_to_see(it.name)
    :blank_name | :name_taken(_) => true
    :repeated_theorem(_) | :damaged => false
  }
}

// What a member has to get right in an edit, apart from not contradicting the catalog.
pub spec fn is_well_formed_edit(notebook: Notebook, change: Edit) -> Bool {
  opaque

  match change {
    :retitle(title) => not is_no_name(unicode.trim(title))
    :save_object(id, name, _) => may_save_object(notebook, id, unicode.trim(name))
    :save_property(id, name, _) => may_save_property(notebook, id, unicode.trim(name))
    :save_theorem(id, theorem) => may_save_theorem(notebook, id, theorem)
    :enter(id, entry) => notebook.objects.has(id) and notebook.properties.has(entry.fact.property)
    :retract(id, _) => notebook.objects.has(id)
    :pin(question) => may_pin(notebook, question)
    :delete_object(_) | :delete_property(_) | :delete_theorem(_) | :unpin(_) => true
  }
}

spec fn may_save_object(notebook: Notebook, id: ObjectId?, name: Str) -> Bool {
  (if id is some(known) { notebook.objects.has(known) } else { has_room(notebook.last_object) })
    and not is_no_name(name)
    and every other_id, other in notebook.objects {
      id == other_id or not name_one_object(other.name, name)
    }
}

spec fn may_save_property(notebook: Notebook, id: PropertyId?, name: Str) -> Bool {
  (if id is some(known) {
    notebook.properties.has(known)
  } else {
    has_room(notebook.last_property)
  })
    and not is_no_name(name)
    and every other_id, other in notebook.properties {
      id == other_id or not name_one_property(other.name, name)
    }
}

spec fn may_save_theorem(notebook: Notebook, id: TheoremId?, theorem: Theorem) -> Bool {
  (if id is some(known) { notebook.theorems.has(known) } else { has_room(notebook.last_theorem) })
    and are_distinct(theorem.premises)
    and are_known(notebook, theorem.premises)
    and notebook.properties.has(theorem.conclusion)
    and every other_id, other in notebook.theorems {
      id == other_id or not say_the_same(other, theorem)
    }
}

// Pinning a question again does nothing.
spec fn may_pin(notebook: Notebook, question: Question) -> Bool {
  (any other in notebook.pinned { ask_the_same(other, question) })
    or (is_well_put(question)
      and are_known(notebook, question.has)
      and are_known(notebook, question.lacks))
}

spec fn has_room(last: Int) -> Bool { last + 1 < Int.max_value() }

pub spec fn has_sound_numbers(notebook: Notebook) -> Bool {
  notebook.last_property >= 0
    and notebook.last_theorem >= 0
    and notebook.last_object >= 0
    and (every id, _ in notebook.properties { 1 <= Int(id) <= notebook.last_property })
    and (every id, _ in notebook.theorems { 1 <= Int(id) <= notebook.last_theorem })
    and (every id, _ in notebook.objects { 1 <= Int(id) <= notebook.last_object })
}

pub spec fn has_nothing_twice(notebook: Notebook) -> Bool {
  notebook.pinned.all_distinct(question => question)
    and (every _, theorem in notebook.theorems { are_distinct(theorem.premises) })
    and (every _, object in notebook.objects {
      object.entries.all_distinct(it => it.fact.property)
    })
}

pub spec fn are_different_questions(questions: [Question]) -> Bool {
  every at in 0..questions.size {
    every before in 0..at { not ask_the_same(questions[before], questions[at]) }
  }
}

spec fn are_distinct(ids: [PropertyId]) -> Bool { ids.all_distinct(id => id) }

// Every property that's mentioned is in the notebook.
pub spec fn has_no_loose_ends(notebook: Notebook) -> Bool {
  (every _, theorem in notebook.theorems {
    are_known(notebook, theorem.premises) and notebook.properties.has(theorem.conclusion)
  })
    and (every _, object in notebook.objects {
      every entry in object.entries { notebook.properties.has(entry.fact.property) }
    })
    and (every question in notebook.pinned {
      are_known(notebook, question.has) and are_known(notebook, question.lacks)
    })
}

spec fn are_known(notebook: Notebook, ids: [PropertyId]) -> Bool {
  every id in ids { notebook.properties.has(id) }
}

// One property may be on both sides, since Search can ask "Does A imply A?" and pin it.
spec fn is_well_put(question: Question) -> Bool {
  question.has.size + question.lacks.size > 0
    and are_distinct(question.has)
    and are_distinct(question.lacks)
}

// These three are the older rule for names, which a saved catalog has to pass (see flaws.stet).
pub spec fn is_all_white_space(name: Str) -> Bool { unicode.trim(name).is_empty() }

spec fn has_sound_object_names(notebook: Notebook) -> Bool {
  every id, object in notebook.objects {
    not is_all_white_space(object.name) and every other_id, other in notebook.objects {
      id == other_id or unicode.nfc(object.name) != unicode.nfc(other.name)
    }
  }
}

spec fn has_sound_property_names(notebook: Notebook) -> Bool {
  every id, property in notebook.properties {
    not is_all_white_space(property.name) and every other_id, other in notebook.properties {
      id == other_id or unicode.name_key(property.name) != unicode.name_key(other.name)
    }
  }
}

// In these three, the first case is part of the second, but that's a fact about Unicode that the
// prover lacks.
spec fn is_no_name(name: Str) -> Bool { is_all_white_space(name) or has_nothing_to_see(name) }

spec fn name_one_object(a: Str, b: Str) -> Bool {
  unicode.nfc(a) == unicode.nfc(b) or object_key(a) == object_key(b)
}

spec fn name_one_property(a: Str, b: Str) -> Bool {
  unicode.name_key(a) == unicode.name_key(b) or property_key(a) == property_key(b)
}
