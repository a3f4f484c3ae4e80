// What facts and theorems are, and what they mean. Nothing here deduces anything, so these
// definitions are the standard that the rest of the rules are proved against.
import json { Json }

pub type PropertyId = distinct Int
pub type TheoremId = distinct Int

// A yes or a no about one object. There's no fact for "unknown", which is the absence of both.
pub data Fact { property: PropertyId, holds: Bool }
pub Fact is Json

// The code and its claims both use these three, so each has a claim of its own.
pub fn has(property: PropertyId) -> Fact {
  claim result.property == property and result.holds

  Fact { property, holds: true }
}

pub fn lacks(property: PropertyId) -> Fact {
  claim result.property == property and not result.holds

  Fact { property, holds: false }
}

pub fn Fact.opposite(self) -> Fact {
  claim result.property == @property and result.holds != @holds

  Fact { property: @property, holds: not @holds }
}

// Whatever has all of the premises also has the conclusion.
pub data Theorem { premises: List<PropertyId>, conclusion: PropertyId, note: Text = "" }
  where not premises.is_empty() and not premises.has(conclusion)

pub Theorem is Json

pub type Theorems = Map<TheoremId, Theorem>

pub fn Theorem.properties(self) -> List<PropertyId> { @premises + [@conclusion] }

pub fn Theorem.mentions(self, property: PropertyId) -> Bool {
  @conclusion == property or @premises.has(property)
}

// A world is one way that an object could really be: the list of all the properties that it has.
pub type World = List<PropertyId>

pub spec fn is_true_in(world: World, fact: Fact) -> Bool { world.has(fact.property) == fact.holds }

pub spec fn obeys(world: World, theorem: Theorem) -> Bool {
  if (every premise in theorem.premises { world.has(premise) }) { world.has(theorem.conclusion) }
}

pub spec fn fits(world: World, theorems: Theorems, facts: [Fact]) -> Bool {
  (every _, theorem in theorems { obeys(world, theorem) })
    and (every fact in facts { is_true_in(world, fact) })
}

// An object could have all of these facts without breaking a theorem.
pub spec fn is_possible(theorems: Theorems, facts: [Fact]) -> Bool {
  any world: World { fits(world, theorems, facts) }
}

// However the unknowns turn out, an object with these facts also has this one.
pub spec fn is_forced(theorems: Theorems, facts: [Fact], fact: Fact) -> Bool {
  every world: World {
    if fits(world, theorems, facts) { is_true_in(world, fact) }
  }
}
