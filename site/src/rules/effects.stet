// What each edit has to do to a notebook, and what it has to leave alone. This is the standard that
// `Notebook.edited` is proved against, so it calls none of that code.
import unicode
import ./logic { PropertyId, Theorem, TheoremId }
import ./notebook { Edit, Entry, Notebook, Object, ObjectId, Question }

pub spec fn is_effect(after: Notebook, before: Notebook, change: Edit) -> Bool {
  match change {
    :retitle(title) => after.title == unicode.trim(title)
      and identical(after, Notebook { ..before, title: after.title })
    :save_object(id, name, description) => saves_object(after, before, id, name, description)
    :delete_object(id) => deletes_object(after, before, id)
    :save_property(id, name, description) => saves_property(after, before, id, name, description)
    :delete_property(id) => deletes_property(after, before, id)
    :save_theorem(id, theorem) => saves_theorem(after, before, id, theorem)
    :delete_theorem(id) => deletes_theorem(after, before, id)
    :enter(id, entry) => replaces_entry(after, before, id, entry.fact.property, [entry])
    :retract(id, property) => replaces_entry(after, before, id, property, [])
    :pin(question) => pins(after, before, question)
    :unpin(question) => unpins(after, before, question)
  }
}

// The edit changes something that isn't there.
pub spec fn is_stale(notebook: Notebook, change: Edit) -> Bool {
  match change {
    :save_object(some(id), _, _) | :enter(id, _) | :retract(id, _) => not notebook.objects.has(id)
    :save_property(some(id), _, _) => not notebook.properties.has(id)
    :save_theorem(some(id), _) => not notebook.theorems.has(id)
    else => false
  }
}

// The edit adds something, and there's no number left to give it.
pub spec fn is_out_of_numbers(notebook: Notebook, change: Edit) -> Bool {
  match change {
    :save_object(none, _, _) => notebook.last_object == Int.max_value()
    :save_property(none, _, _) => notebook.last_property == Int.max_value()
    :save_theorem(none, _) => notebook.last_theorem == Int.max_value()
    else => false
  }
}

// The edit saves a second copy of theorem `other`.
pub spec fn repeats_theorem(notebook: Notebook, change: Edit, other: TheoremId) -> Bool {
  change is :save_theorem(id, theorem)
    and id != other
    and notebook.theorems.get(other) is some(saved)
    and say_the_same(saved, theorem)
}

pub spec fn say_the_same(a: Theorem, b: Theorem) -> Bool {
  a.conclusion == b.conclusion and are_same_set(a.premises, b.premises)
}

pub spec fn ask_the_same(a: Question, b: Question) -> Bool {
  are_same_set(a.has, b.has) and are_same_set(a.lacks, b.lacks)
}

pub spec fn are_same_set(a: [PropertyId], b: [PropertyId]) -> Bool {
  (every id in a { b.has(id) }) and (every id in b { a.has(id) })
}

spec fn saves_theorem(after: Notebook, before: Notebook, id: TheoremId?, theorem: Theorem) -> Bool {
  saved = id else TheoremId(after.last_theorem)
  identical(after, Notebook {
    ..before,
    theorems: after.theorems,
    last_theorem: after.last_theorem,
  })
    and after.last_theorem == before.last_theorem + Int(id is none)
    and after.theorems.get(saved) == theorem
    and every other: TheoremId {
      other == saved or after.theorems.get(other) == before.theorems.get(other)
    }
}

spec fn deletes_theorem(after: Notebook, before: Notebook, id: TheoremId) -> Bool {
  identical(after, Notebook { ..before, theorems: after.theorems }) and every other: TheoremId {
    after.theorems.get(other) == if other == id { none } else { before.theorems.get(other) }
  }
}

spec fn saves_object(
  after: Notebook,
  before: Notebook,
  id: ObjectId?,
  name: Str,
  description: Str,
) -> Bool {
  saved = id else ObjectId(after.last_object)
  identical(after, Notebook { ..before, objects: after.objects, last_object: after.last_object })
    and after.last_object == before.last_object + Int(id is none)
    and after.objects.get(saved) is some(now)
    and now.name == unicode.trim(name)
    and now.description == unicode.trim(description)
    and (if id is none {
      now.entries.is_empty()
    } else {
      before.objects.get(saved)?.entries == now.entries
    })
    and every other: ObjectId {
      other == saved or after.objects.get(other) == before.objects.get(other)
    }
}

spec fn deletes_object(after: Notebook, before: Notebook, id: ObjectId) -> Bool {
  identical(after, Notebook { ..before, objects: after.objects }) and every other: ObjectId {
    after.objects.get(other) == if other == id { none } else { before.objects.get(other) }
  }
}

spec fn saves_property(
  after: Notebook,
  before: Notebook,
  id: PropertyId?,
  name: Str,
  description: Str,
) -> Bool {
  saved = id else PropertyId(after.last_property)
  identical(after, Notebook {
    ..before,
    properties: after.properties,
    last_property: after.last_property,
  })
    and after.last_property == before.last_property + Int(id is none)
    and after.properties.get(saved) is some(now)
    and now.name == unicode.trim(name)
    and now.description == unicode.trim(description)
    and every other: PropertyId {
      other == saved or after.properties.get(other) == before.properties.get(other)
    }
}

// Whatever mentions the property goes with it, and all else stays.
pub spec fn deletes_property(after: Notebook, before: Notebook, id: PropertyId) -> Bool {
  identical(after, Notebook {
    ..before,
    properties: after.properties,
    theorems: after.theorems,
    objects: after.objects,
    pinned: after.pinned,
  })
    and (every other: PropertyId {
      after.properties.get(other) == if other == id { none } else { before.properties.get(other) }
    })
    and (every number, theorem in after.theorems { before.theorems.get(number) == theorem })
    and (every number, theorem in before.theorems {
      after.theorems.has(number) == (theorem.conclusion != id and not theorem.premises.has(id))
    })
    and (every object, _ in after.objects { before.objects.has(object) })
    and (every object, was in before.objects {
      after.objects.get(object) is some(now) and has_in_place(now, was, id, [])
    })
    and after.pinned == before.pinned.filter(it => not it.has.has(id) and not it.lacks.has(id))
}

spec fn replaces_entry(
  after: Notebook,
  before: Notebook,
  id: ObjectId,
  property: PropertyId,
  entries: [Entry],
) -> Bool {
  identical(after, Notebook { ..before, objects: after.objects })
    and before.objects.get(id) is some(was)
    and after.objects.get(id) is some(now)
    and has_in_place(now, was, property, entries)
    and every other: ObjectId {
      other == id or after.objects.get(other) == before.objects.get(other)
    }
}

// The object has `entries` in place of what it had for `property`, and is otherwise as it was.
spec fn has_in_place(now: Object, was: Object, property: PropertyId, entries: [Entry]) -> Bool {
  now.name == was.name
    and now.description == was.description
    and now.entries == was.entries.filter(entry => entry.fact.property != property) + entries
}

spec fn pins(after: Notebook, before: Notebook, question: Question) -> Bool {
  identical(after, Notebook { ..before, pinned: after.pinned })
    and if (any other in before.pinned { ask_the_same(other, question) }) {
      after.pinned == before.pinned
    } else {
      after.pinned == before.pinned + [question]
    }
}

spec fn unpins(after: Notebook, before: Notebook, question: Question) -> Bool {
  identical(after, Notebook { ..before, pinned: after.pinned })
    and after.pinned == before.pinned.filter(other => not ask_the_same(other, question))
}
