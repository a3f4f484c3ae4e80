// Finds the entries that follow anyway, and deletes them.
import ./catalog { Catalog }
import ./deduction { find_clash }
import ./logic { Fact }
import ./names { looks_blank }
import ./notebook { Notebook, Object, ObjectId }
import ./theory { Theory }
import ./unseen { Outdated }

// The entries that would go from `notebook`. An object that would lose none isn't listed.
pub type Redundancies {
  pub readonly notebook: Notebook,
  pub readonly listed: Map<ObjectId, List<Fact>>,
}

pub fn Redundancies.new(catalog: Catalog) -> Redundancies {
  var listed = Map<ObjectId, List<Fact>>()
  for id, object in catalog.notebook.objects {
    facts = redundant_facts(catalog.theory, object)
    if not facts.is_empty() { listed[id] = facts }
  }

  Redundancies { notebook: catalog.notebook, listed }
}

pub fn Redundancies.count(self) -> Int { @listed.values().sum(facts => facts.size) }

pub fn Redundancies.count_text(self) -> Text {
  @count().with_noun("redundant entry", "redundant entries")
}

// Two entries may each follow from the other, and then one has to stay. So each is tried against
// those that are still kept. The newest go first, such as those that a merge brought in.
fn redundant_facts(theory: Theory, object: Object) -> List<Fact> {
  var kept = object.facts()
  for entry in reverse object.entries {
    if not looks_blank(entry.note) { continue }
    others = kept.filter(fact => fact != entry.fact)
    if find_clash(theory, others + [entry.fact.opposite()]) is not none { kept = others }
  }

  object.facts().filter(fact => not kept.has(fact))
}

// `seen` is what the member was asked about.
pub fn delete_as_seen(edit catalog: Catalog, seen: Redundancies) fails Outdated {
  if catalog.notebook != seen.notebook { fail Outdated {} }
  var draft = copy catalog.notebook
  for id, facts in seen.listed {
    draft.objects[id].entries.retain(entry => not facts.has(entry.fact))
  }

  catalog = Catalog.of(draft) catch _ { panic("deleting entries is never refused") }
}
