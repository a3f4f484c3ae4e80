import ./logic { PropertyId, Theorem, TheoremId, Theorems }

type Index = Map<PropertyId, List<TheoremId>>

// The theorems, with an index, so that a new fact is only tried against those that mention it.
pub type Theory { pub readonly theorems: Theorems, index: Index }
  claim every id, theorem in @theorems { is_listed(@index, id, theorem.premises) }

spec fn is_listed(index: Index, id: TheoremId, properties: [PropertyId]) -> Bool {
  every property in properties { index.get(property) is some(ids) and ids.has(id) }
}

pub fn Theory.new(theorems: Theorems) -> Theory {
  claim identical(result.theorems, theorems)

  var index = Index()
  for id, theorem in theorems {
    invariant every other, done in theorems {
      _rest.has(other) or is_listed(index, other, done.premises)
    }

    list_under(edit index, id, theorem.properties())
  }

  Theory { theorems, index }
}

fn list_under(edit index: Index, id: TheoremId, properties: [PropertyId]) {
  claim is_listed(index, id, properties)
  claim every property, ids in old index {
    index.get(property) is some(now) and every listed in ids { now.has(listed) }
  }

  for property in properties { index.get_or_insert(property, []).push(id) }
}

pub fn Theory.about(self, property: PropertyId) -> [TheoremId] {
  claim every id, theorem in @theorems {
    if theorem.premises.has(property) { result.has(id) }
  }

  @index.get(property) else []
}
