// Finds the entries that follow anyway, and deletes them.
import ./catalog { Catalog }
import ./deduction { find_clash }
import ./logic { Fact, PropertyId }
import ./names { has_nothing_to_see }
import ./notebook { Notebook, Object, ObjectId }
import ./redundancy_effects {
  are_just_the_spare, follows_without, has_none_redundant, is_needed, loses_just,
  the_needed_stay_needed, the_spare_are_redundant, the_spare_arent_missed,
}
import ./status { is_deduced }
import ./theory { Theory }
import ./unseen { Outdated }

// The entries that would go from `notebook`. An object that would lose none isn't listed.
pub type Redundancies {
  pub readonly notebook: Notebook,
  pub readonly listed: Map<ObjectId, List<Fact>>,
}
  claim every id, facts in @listed { @notebook.objects.has(id) and not facts.is_empty() }
  claim every id, object in @notebook.objects {
    are_just_the_spare(@listed.get(id) else [], @notebook.theorems, object.entries)
  }

pub fn Redundancies.new(catalog: Catalog) -> Redundancies {
  claim identical(result.notebook, catalog.notebook)
  claim result.listed.is_empty() == has_none_redundant(catalog.notebook)

  var listed = Map<ObjectId, List<Fact>>()
  for id, object in catalog.notebook.objects {
    invariant every other, facts in listed {
      catalog.notebook.objects.has(other) and not _rest.has(other) and not facts.is_empty()
    }

    invariant every other, done in catalog.notebook.objects {
      _rest.has(other)
        or are_just_the_spare(listed.get(other) else [], catalog.notebook.theorems, done.entries)
    }

    facts = redundant_facts(catalog.theory, object)
    if not facts.is_empty() { listed[id] = facts }
  }

  prove every id, facts in listed { not has_none_redundant(catalog.notebook) } by {
    the_spare_are_redundant(facts, catalog.notebook.theorems, catalog.notebook.objects[id].entries)
  }

  Redundancies { notebook: catalog.notebook, listed }
}

pub fn Redundancies.count(self) -> Int { @listed.values().sum(facts => facts.size) }

pub fn Redundancies.count_text(self) -> Text {
  @count().with_noun("redundant entry", "redundant entries")
}

// Two entries may each follow from the other, and then one has to stay. So each is tried against
// those that are still kept. The newest go first, such as those that a merge brought in.
fn redundant_facts(theory: Theory, object: Object) -> List<Fact> {
  claim are_just_the_spare(result, theory.theorems, object.entries)

  var gone = List<Fact>()
  for at, entry in reverse object.entries {
    invariant every fact in gone {
      (any it in object.entries { it.fact == fact and has_nothing_to_see(it.note) })
        and follows_without(theory.theorems, object.entries, gone, fact)
    }

    invariant every later in at + 1..object.entries.size {
      gone.has(object.entries[later].fact)
        or is_needed(theory.theorems, object.entries, gone, object.entries[later])
    }

    if has_nothing_to_see(entry.note) and follows(theory, object, gone, entry.fact) {
      proof the_needed_stay_needed(theory.theorems, object.entries, gone, [entry.fact] + gone)
      gone = [entry.fact] + gone
    }
  }

  gone
}

fn follows(theory: Theory, object: Object, gone: [Fact], fact: Fact) -> Bool {
  claim result == follows_without(theory.theorems, object.entries, gone + [fact], fact)

  others = object.facts().filter(it => it != fact and not gone.has(it))
  find_clash(theory, others + [fact.opposite()]) is not none
}

// `seen` is what the member was asked about.
pub fn delete_as_seen(edit catalog: Catalog, seen: Redundancies) fails Outdated {
  claim fails == (old catalog.notebook != seen.notebook)
  claim if fails {
    identical(catalog, old catalog)
  } else {
    loses_just(catalog.notebook, old catalog.notebook, seen.listed)
      and has_none_redundant(catalog.notebook)
      and every id, facts in seen.listed {
        every fact in facts { is_deduced(catalog, id, fact.property) }
      }
  }

  // The seminar loses no answer and nobody's argument.
  claim every id: ObjectId {
    every property: PropertyId {
      catalog.answer(id, property) == (old catalog).answer(id, property)
    }
  }

  claim every id, was in old catalog.notebook.objects {
    every entry in was.entries {
      has_nothing_to_see(entry.note) or catalog.notebook.objects[id].entries.has(entry)
    }
  }

  if catalog.notebook != seen.notebook { fail Outdated {} }
  draft = without(catalog.notebook, seen.listed)
  next = Catalog.of(draft) catch _ { panic("deleting entries is never refused") }
  proof the_spare_arent_missed(next, catalog, seen)
  catalog = next
}

fn without(notebook: Notebook, listed: Map<ObjectId, List<Fact>>) -> Notebook {
  claim loses_just(result, notebook, listed)

  var draft = copy notebook
  for id, edit object in draft.objects {
    object.entries.retain(entry => not (listed.get(id) else []).has(entry.fact))
  }

  draft
}
