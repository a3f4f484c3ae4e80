// Decides each property of an object. The answers are exactly those that the theorems force, so a
// property is unknown only if it really could go either way.
import ./chains { Chain, Clash, chains_are_sound, clashes_are_real, is_clash, proves }
import ./logic {
  Fact, PropertyId, Theorems, World, fits, has, is_forced, is_possible, is_true_in, lacks,
}
import ./theory { Theory }
import ./trail { Trail, least_world_fits }

// A property that's unknown has no entry.
pub type Answers = Map<PropertyId, Bool>

// Chaining backward can get stuck. If A implies B and C, which together imply D, then "not D" rules
// out neither B nor C, and yet it rules out A. The proof then supposes A, and reaches a clash.
pub type Proof = direct(Chain) | indirect(Clash)

pub spec fn is_proof(proof: Proof, theorems: Theorems, facts: [Fact], fact: Fact) -> Bool {
  match proof {
    :direct(chain) => proves(chain, theorems, facts, fact)
    :indirect(clash) => is_clash(clash, theorems, facts + [fact.opposite()])
  }
}

pub spec fn is_answer(
  answer: Bool?,
  theorems: Theorems,
  facts: [Fact],
  property: PropertyId,
) -> Bool {
  (answer == true) == is_forced(theorems, facts, has(property))
    and (answer == false) == is_forced(theorems, facts, lacks(property))
}

pub fn find_clash(theory: Theory, facts: [Fact]) -> Clash? {
  claim (result is none) == is_possible(theory.theorems, facts)
  claim if result is some(clash) { is_clash(clash, theory.theorems, facts) }

  var trail = Trail()
  clash = trail.assume(theory, facts) else {
    proof least_world_fits(trail, theory.theorems)
    return none
  }

  proof clashes_are_real(clash, theory.theorems, facts)
  clash
}

pub fn deduce(theory: Theory, facts: [Fact], properties: [PropertyId]) -> Answers {
  proved require is_possible(theory.theorems, facts)
  claim every property in properties {
    is_answer(result.get(property), theory.theorems, facts, property)
  }

  claim every property, _ in result { properties.has(property) }

  trail = follow(theory, facts)
  var answers = Answers()
  for property in properties {
    if decide(theory, trail, property) is some(holds) { answers[property] = holds }
  }

  answers
}

pub fn find_proof(theory: Theory, facts: [Fact], fact: Fact) -> Proof? {
  proved require is_possible(theory.theorems, facts)
  claim (result is not none) == is_forced(theory.theorems, facts, fact)
  claim if result is some(proof) { is_proof(proof, theory.theorems, facts, fact) }

  trail = follow(theory, facts)
  if decide(theory, trail, fact.property) != fact.holds { return none }
  if trail.chain_for(fact.property) is some(chain) { return :direct(chain) }
  :indirect(try suppose(theory, trail, fact.property))
}

fn follow(theory: Theory, facts: [Fact]) -> Trail {
  proved require is_possible(theory.theorems, facts)
  claim result.given == facts and result.is_finished(theory.theorems)

  var trail = Trail()
  if trail.assume(theory, facts) is not none { panic("the facts are possible") }
  trail
}

fn decide(theory: Theory, trail: Trail, property: PropertyId) -> Bool? {
  proved require trail.is_finished(theory.theorems)
  claim is_answer(result, theory.theorems, trail.given, property)
  claim result == trail.answer(property) or (trail.answer(property) is none and result == false)

  proof least_world_fits(trail, theory.theorems)
  if trail.answer(property) is some(holds) {
    proof known_facts_are_forced(trail, theory.theorems, Fact { property, holds })
    return holds
  }

  if suppose(theory, trail, property) is not none { false } else { none }
}

// Returns the clash that would come of the object having this property too.
fn suppose(theory: Theory, trail: Trail, property: PropertyId) -> Clash? {
  proved require trail.is_finished(theory.theorems)
  claim (result is not none) == is_forced(theory.theorems, trail.given, lacks(property))
  claim if result is some(clash) {
    is_clash(clash, theory.theorems, trail.given + [has(property)])
  }

  var trial = copy trail
  clash = trial.assume(theory, [has(property)]) else {
    proof least_world_fits(trial, theory.theorems)
    return none
  }

  proof clashes_are_real(clash, theory.theorems, trail.given + [has(property)])
  clash
}

proof fn known_facts_are_forced(trail: Trail, theorems: Theorems, fact: Fact) {
  require trail.is_sound(theorems) and trail.knows(fact)
  claim is_forced(theorems, trail.given, fact)

  prove every world: World {
    if fits(world, theorems, trail.given) { is_true_in(world, fact) }
  } by {
    chains_are_sound(trail.steps, theorems, trail.given, world)
  }
}

// Silence never makes a no. An object that has no entered no can't get a deduced one.
pub proof fn a_no_needs_an_entered_no(theorems: Theorems, facts: [Fact], property: PropertyId) {
  require every fact in facts { fact.holds }
  require facts.size + theorems.size < Size.max_items()
  claim not is_forced(theorems, facts, lacks(property))

  world = facts.map(fact => fact.property) + theorems.values().map(it => it.conclusion) + [property]
  prove fits(world, theorems, facts)
}
