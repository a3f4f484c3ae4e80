// Chains theorems forward and backward from some facts, until nothing more follows or two steps
// contradict each other.
import ./chains { Clash, Step, chain_to, is_chain, is_clash, is_justified, is_ordered, is_short }
import ./logic {
  Fact, PropertyId, Theorem, TheoremId, Theorems, World, fits, has, is_possible, lacks,
}
import ./theory { Theory }

// All that has been worked out about one object, in order, with at most one step to a property.
pub type Trail {
  pub readonly given: List<Fact> = [],
  pub readonly steps: List<Step> = [],
  places: Map<PropertyId, Size> = Map(),
}
  claim every at in 0..@steps.size { @places.get(@steps[at].fact.property) == at }
  claim every property, at in @places { at < @steps.size and @steps[at].fact.property == property }
  claim is_ordered(@steps)

pub fn Trail.answer(self, property: PropertyId) -> Bool? {
  @steps[try @places.get(property)].fact.holds
}

pub fn Trail.knows(self, fact: Fact) -> Bool { @answer(fact.property) == fact.holds }

pub fn Trail.chain_for(self, property: PropertyId) -> chains.Chain? {
  claim (result is none) == (@answer(property) is none)
  claim if result is some(chain) {
    is_ordered(chain)
      and is_short(chain)
      and (every step in chain { @steps.has(step) })
      and chain.last() is some(last)
      and last.fact.property == property
      and @knows(last.fact)
  }

  at = try @places.get(property)
  chain_to(@steps[at], @steps[..at])
}

// Every step is right, and every given fact is among them.
pub spec fn Trail.is_sound(self, theorems: Theorems) -> Bool {
  (every step in @steps { is_justified(step, theorems, @given) })
    and (every fact in @given { @knows(fact) })
}

// No theorem leads forward from the first `count` steps to anything new.
pub spec fn Trail.is_settled_to(self, theorems: Theorems, count: Int) -> Bool {
  every _, theorem in theorems {
    if (every premise in theorem.premises { @has_among(count, premise) }) {
      @knows(has(theorem.conclusion))
    }
  }
}

spec fn Trail.has_among(self, count: Int, property: PropertyId) -> Bool {
  @places.get(property) is some(at) and at < count and @steps[at].fact.holds
}

pub spec fn Trail.is_finished(self, theorems: Theorems) -> Bool {
  @is_sound(theorems) and @is_settled_to(theorems, @steps.size)
}

// The step that a theorem adds to what's known, if it adds one.
fn Trail.consequence(self, id: TheoremId, theorem: Theorem) -> Step? {
  claim if result is some(step) {
    step.theorem == id
      and chains.applies(theorem, step)
      and not @knows(step.fact)
      and every used in step.uses { @knows(used) }
  }

  claim if (every premise in theorem.premises { @knows(has(premise)) }) {
    @knows(has(theorem.conclusion)) or result?.fact == has(theorem.conclusion)
  }

  if @knows(has(theorem.conclusion)) { return none }
  missing = theorem.premises.first_where(premise => not @knows(has(premise)))
    else return Step { fact: has(theorem.conclusion), theorem: id, uses: theorem.premises.map(has) }

  // A false conclusion only rules out a premise once all of the others are known to hold.
  if not @knows(lacks(theorem.conclusion)) or @knows(lacks(missing)) { return none }
  uses =
    theorem.premises.filter(premise => premise != missing).map(has) + [lacks(theorem.conclusion)]
  if uses.all(used => @knows(used)) {
    Step { fact: lacks(missing), theorem: id, uses }
  } else {
    none
  }
}

fn Trail.push(edit self, take step: Step) {
  proved require @answer(step.fact.property) is none and every used in step.uses { @knows(used) }

  @places[step.fact.property] = @steps.size
  @steps.push(step)
}

// Follows up each step from `start` on, including the new ones. Taking them in order finds short
// chains first. It stops at a step that contradicts an earlier one, and returns that.
fn Trail.settle(edit self, theory: Theory, start: Size) -> Step? {
  proved require start <= @steps.size
    and @is_sound(theory.theorems)
    and @is_settled_to(theory.theorems, start)
  claim @given == old @given and @is_sound(theory.theorems)
  claim match result {
    none => @is_settled_to(theory.theorems, @steps.size)
    some(step) => is_justified(step, theory.theorems, @given) and @is_contradicted_by(step)
  }

  var next = start
  while next < @steps.size {
    invariant @given == old @given and @is_sound(theory.theorems)
    invariant next <= @steps.size and @is_settled_to(theory.theorems, next)

    property = copy @steps[next].fact.property
    ids = theory.about(property)
    for at, id in ids {
      invariant @given == old @given and @is_sound(theory.theorems)
      invariant next < @steps.size
        and @steps[next].fact.property == property
        and @is_settled_to(theory.theorems, next)
      invariant every i in 0..at {
        if theory.theorems.get(ids[i]) is some(theorem)
            and (every premise in theorem.premises { @has_among(next + 1, premise) }) {
          @knows(has(theorem.conclusion))
        }
      }

      step = @consequence(id, theory.theorems[id]) else continue

      // A step waits for the turn of the last fact that it uses, or it could get ahead of a shorter
      // way to the same fact.
      if step.uses.any(used => @places[used.property] > next) { continue }
      if @places.has(step.fact.property) { return step }
      @push(step)
    }

    next += 1
  }

  none
}

spec fn Trail.is_contradicted_by(self, step: Step) -> Bool {
  @knows(step.fact.opposite()) and every used in step.uses { @knows(used) }
}

fn Trail.clash_with(self, step: Step) -> Clash {
  proved require @is_contradicted_by(step)

  earlier = @chain_for(step.fact.property) else panic("the step contradicts one that's known")
  later = chain_to(step, @steps)
  if step.fact.holds {
    Clash { has: later, lacks: earlier }
  } else {
    Clash { has: earlier, lacks: later }
  }
}

// Adds facts to a finished trail, with all that follows. After a clash, the trail is of no use.
pub fn Trail.assume(edit self, theory: Theory, facts: [Fact]) -> Clash? {
  proved require @is_finished(theory.theorems)
  claim match result {
    none => @given == old @given + facts and @is_finished(theory.theorems)
    some(clash) => is_clash(clash, theory.theorems, old @given + facts)
  }

  start = @steps.size
  for at, fact in facts {
    invariant @given == old @given + facts[..at] and @is_sound(theory.theorems)

    // The new steps all come after `start`, which is why `settle` can begin there.
    invariant start <= @steps.size and @is_settled_to(theory.theorems, start)

    if @knows(fact.opposite()) { return @clash_with(Step { fact }) }
    if not @knows(fact) { @push(Step { fact }) }
    @given.push(fact)
  }

  @clash_with(try @settle(theory, start))
}

pub fn Trail.new() -> Trail {
  claim result.given.is_empty() and every theorems: Theorems { result.is_finished(theorems) }

  Trail {}
}

// The world in which everything that's still unknown is false. It's used only to show that a trail
// is possible, and never as an answer.
pub spec fn Trail.least_world(self) -> World {
  @steps.filter(step => step.fact.holds).map(step => step.fact.property)
}

pub proof fn least_world_fits(trail: Trail, theorems: Theorems) {
  require trail.is_finished(theorems)
  claim every property: PropertyId {
    trail.least_world().has(property) == trail.knows(has(property))
  }

  claim fits(trail.least_world(), theorems, trail.given)
  claim is_possible(theorems, trail.given)
}
