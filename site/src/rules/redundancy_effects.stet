// What it is for an entry to be redundant, and what deleting such entries has to do. This is the
// standard that redundancy.stet is proved against, so it calls none of that code.
import ./catalog { Catalog }
import ./logic { Fact, PropertyId, Theorems, World, fits, is_true_in }
import ./names { has_nothing_to_see }
import ./notebook { Entry, Notebook, Object, ObjectId }
import ./redundancy { Redundancies }
import ./status { is_deduced }

spec fn is_redundant(theorems: Theorems, entries: [Entry], entry: Entry) -> Bool {
  has_nothing_to_see(entry.note) and follows_without(theorems, entries, [entry.fact], entry.fact)
}

// The theorems and the entries force the fact, with no help from those that are `gone`.
pub spec fn follows_without(
  theorems: Theorems,
  entries: [Entry],
  gone: [Fact],
  fact: Fact,
) -> Bool {
  every world: World {
    if fits(world, theorems, [])
        and (every entry in entries { gone.has(entry.fact) or is_true_in(world, entry.fact) }) {
      is_true_in(world, fact)
    }
  }
}

pub spec fn has_none_redundant(notebook: Notebook) -> Bool {
  every _, object in notebook.objects {
    every entry in object.entries { not is_redundant(notebook.theorems, object.entries, entry) }
  }
}

// These facts were entered with no note, and they follow from the entries that would stay. None of
// those would be redundant.
pub spec fn are_just_the_spare(facts: [Fact], theorems: Theorems, entries: [Entry]) -> Bool {
  (every fact in facts {
    (any entry in entries { entry.fact == fact and has_nothing_to_see(entry.note) })
      and follows_without(theorems, entries, facts, fact)
  })
    and every entry in entries {
      facts.has(entry.fact) or is_needed(theorems, entries, facts, entry)
    }
}

pub spec fn is_needed(theorems: Theorems, entries: [Entry], gone: [Fact], entry: Entry) -> Bool {
  not has_nothing_to_see(entry.note)
    or not follows_without(theorems, entries, gone + [entry.fact], entry.fact)
}

pub spec fn loses_just(
  after: Notebook,
  before: Notebook,
  listed: Map<ObjectId, List<Fact>>,
) -> Bool {
  identical(after, Notebook { ..before, objects: after.objects })
    and after.objects.keys() == before.objects.keys()
    and every id, was in before.objects {
      after.objects.get(id) is some(now)
        and now.name == was.name
        and now.description == was.description
        and now.entries == was.entries.filter(it => not (listed.get(id) else []).has(it.fact))
    }
}

proof fn more_entries_force_it_too(
  theorems: Theorems,
  entries: [Entry],
  many: [Fact],
  few: [Fact],
  fact: Fact,
) {
  require follows_without(theorems, entries, many, fact) and every it in few { many.has(it) }
  claim follows_without(theorems, entries, few, fact)
}

pub proof fn the_needed_stay_needed(
  theorems: Theorems,
  entries: [Entry],
  few: [Fact],
  many: [Fact],
) {
  require every fact in few { many.has(fact) }
  claim every entry in entries {
    if is_needed(theorems, entries, few, entry) { is_needed(theorems, entries, many, entry) }
  }
}

pub proof fn the_spare_are_redundant(facts: [Fact], theorems: Theorems, entries: [Entry]) {
  require are_just_the_spare(facts, theorems, entries) and not facts.is_empty()
  claim any entry in entries { is_redundant(theorems, entries, entry) }

  more_entries_force_it_too(theorems, entries, facts, [facts[0]], facts[0])
}

proof fn the_rest_say_as_much(theorems: Theorems, now: Object, was: Object, facts: [Fact]) {
  require are_just_the_spare(facts, theorems, was.entries)
  require now.entries == was.entries.filter(it => not facts.has(it.fact))
  claim every world: World {
    fits(world, theorems, now.facts()) == fits(world, theorems, was.facts())
  }

  claim every entry in now.entries { not is_redundant(theorems, now.entries, entry) }
}

// Equal theorems may be in another order.
proof fn equal_theorems_agree(
  a: Theorems,
  b: Theorems,
  entries: [Entry],
  gone: [Fact],
  fact: Fact,
) {
  require a == b
  claim follows_without(a, entries, gone, fact) == follows_without(b, entries, gone, fact)
}

proof fn the_list_still_holds(notebook: Notebook, seen: Redundancies, id: ObjectId) {
  require notebook == seen.notebook and notebook.objects.has(id)
  claim are_just_the_spare(
    seen.listed.get(id) else [],
    notebook.theorems,
    notebook.objects[id].entries,
  )

  (facts, entries) = (seen.listed.get(id) else [], notebook.objects[id].entries)
  prove are_just_the_spare(facts, seen.notebook.theorems, entries)
  prove every fact in facts { follows_without(notebook.theorems, entries, facts, fact) } by {
    equal_theorems_agree(notebook.theorems, seen.notebook.theorems, entries, facts, fact)
  }

  prove every entry in entries {
    facts.has(entry.fact) or is_needed(notebook.theorems, entries, facts, entry)
  } by {
    equal_theorems_agree(
      notebook.theorems,
      seen.notebook.theorems,
      entries,
      facts + [entry.fact],
      entry.fact,
    )
  }
}

proof fn an_object_misses_nothing(
  after: Catalog,
  before: Catalog,
  seen: Redundancies,
  id: ObjectId,
) {
  require before.notebook == seen.notebook and before.notebook.objects.has(id)
  require loses_just(after.notebook, before.notebook, seen.listed)

  spec now = after.notebook.objects[id]
  spec was = before.notebook.objects[id]
  spec facts = seen.listed.get(id) else []
  claim every entry in now.entries {
    not is_redundant(after.notebook.theorems, now.entries, entry)
  }

  claim every fact in facts { is_deduced(after, id, fact.property) }
  claim every property: PropertyId { after.answer(id, property) == before.answer(id, property) }
  claim every entry in was.entries { has_nothing_to_see(entry.note) or now.entries.has(entry) }

  the_list_still_holds(before.notebook, seen, id)
  the_rest_say_as_much(before.notebook.theorems, now, was, facts)
  prove was.entries.all_distinct(it => it.fact.property)

  prove every property: PropertyId { after.answer(id, property) == before.answer(id, property) }
  prove every fact in facts {
    was.facts().has(fact) and before.answer(id, fact.property) == fact.holds
  }

  prove every fact in facts {
    every entry in now.entries { entry.fact.property != fact.property }
  }
}

pub proof fn the_spare_arent_missed(after: Catalog, before: Catalog, seen: Redundancies) {
  require before.notebook == seen.notebook
  require loses_just(after.notebook, before.notebook, seen.listed)
  claim has_none_redundant(after.notebook)
  claim every id, facts in seen.listed {
    every fact in facts { is_deduced(after, id, fact.property) }
  } by {
    an_object_misses_nothing(after, before, seen, id)
  }

  claim every id: ObjectId {
    every property: PropertyId { after.answer(id, property) == before.answer(id, property) }
  } by {
    if before.notebook.objects.has(id) { an_object_misses_nothing(after, before, seen, id) }
  }

  claim every id, was in before.notebook.objects {
    every entry in was.entries {
      has_nothing_to_see(entry.note) or after.notebook.objects[id].entries.has(entry)
    }
  } by {
    an_object_misses_nothing(after, before, seen, id)
  }

  prove every id, now in after.notebook.objects {
    every entry in now.entries {
      not is_redundant(after.notebook.theorems, now.entries, entry)
    }
  } by {
    an_object_misses_nothing(after, before, seen, id)
  }
}
