// A chain of reasons, what makes one valid, and the proof that a valid one never misleads.
import ./logic { Fact, Theorem, TheoremId, Theorems, World, fits, has, is_true_in, lacks }

// A step with no theorem is a fact that was given. Any other applies its theorem to `uses`: forward
// if its fact is a yes, and backward from a false conclusion if it's a no.
pub data Step { fact: Fact, theorem: TheoremId? = none, uses: List<Fact> = [] }

pub type Chain = List<Step>

// Two chains, which show that an object both has a property and lacks it.
pub data Clash { has: Chain, lacks: Chain }

// The step uses all that the theorem needs, and nothing else.
pub spec fn applies(theorem: Theorem, step: Step) -> Bool {
  property = step.fact.property
  if step.fact.holds {
    property == theorem.conclusion
      and (every premise in theorem.premises { step.uses.has(has(premise)) })
      and (every used in step.uses { used.holds and theorem.premises.has(used.property) })
  } else {
    theorem.premises.has(property)
      and step.uses.has(lacks(theorem.conclusion))
      and (every premise in theorem.premises { premise == property or step.uses.has(has(premise)) })
      and (every used in step.uses {
        used == lacks(theorem.conclusion)
          or (used.holds and used.property != property and theorem.premises.has(used.property))
      })
  }
}

pub spec fn is_justified(step: Step, theorems: Theorems, given: [Fact]) -> Bool {
  match step.theorem {
    none => given.has(step.fact) and step.uses.is_empty()
    some(id) => theorems.get(id) is some(theorem) and applies(theorem, step)
  }
}

pub spec fn states(steps: [Step], fact: Fact) -> Bool {
  any step in steps { step.fact == fact }
}

// Each step uses only earlier ones, so the reasons can't go round in a circle.
pub spec fn is_ordered(steps: [Step]) -> Bool {
  every at in 0..steps.size {
    every used in steps[at].uses {
      any before in 0..at { steps[before].fact == used }
    }
  }
}

// Following the reasons back from any step of a chain always ends in given facts.
pub spec fn is_chain(steps: [Step], theorems: Theorems, given: [Fact]) -> Bool {
  is_ordered(steps) and every step in steps { is_justified(step, theorems, given) }
}

// No fact is stated twice, and each step but the last is used by a later one. So the last rests on
// them all.
pub spec fn is_short(steps: [Step]) -> Bool {
  steps.all_distinct(step => step.fact) and every at in 0..steps.size - 1 {
    any later in at + 1..steps.size { steps[later].uses.has(steps[at].fact) }
  }
}

pub spec fn proves(chain: [Step], theorems: Theorems, given: [Fact], fact: Fact) -> Bool {
  is_chain(chain, theorems, given) and is_short(chain) and chain.last()?.fact == fact
}

pub spec fn is_clash(clash: Clash, theorems: Theorems, given: [Fact]) -> Bool {
  clash.has.last() is some(last)
    and proves(clash.has, theorems, given, has(last.fact.property))
    and proves(clash.lacks, theorems, given, lacks(last.fact.property))
}

// Returns `goal`, after just those of the earlier steps that it rests on.
pub fn chain_to(goal: Step, earlier: [Step]) -> Chain {
  proved require is_ordered(earlier) and every used in goal.uses { states(earlier, used) }
  proved require earlier.all_distinct(step => step.fact) and not states(earlier, goal.fact)
  claim is_ordered(result) and is_short(result) and result.last() == goal
  claim every step in result { step == goal or earlier.has(step) }

  var chain: Chain = [goal], needed = Set.of(goal.uses)
  for at, step in reverse earlier {
    invariant chain.last() == goal
    invariant every kept in chain { kept == goal or earlier.has(kept) }
    invariant every i in 0..chain.size - 1 {
      any done in at..earlier.size { chain[i] == earlier[done] }
    }

    invariant every fact in needed {
      any kept in chain { kept.uses.has(fact) }
    }

    invariant is_short(chain)
    invariant every i in 0..chain.size {
      every used in chain[i].uses {
        (any before in 0..i { chain[before].fact == used })
          or (needed.has(used) and any before in 0..at { earlier[before].fact == used })
      }
    }

    if needed.has(step.fact) {
      chain.insert(0, step)
      needed.extend(step.uses)
    }
  }

  chain
}

pub proof fn chains_are_sound(steps: [Step], theorems: Theorems, given: [Fact], world: World) {
  require is_chain(steps, theorems, given) and fits(world, theorems, given)
  claim every at in 0..steps.size { is_true_in(world, steps[at].fact) }

  // Each step keeps truth, and the rest is induction.
  prove every step in steps {
    if (every used in step.uses { is_true_in(world, used) }) { is_true_in(world, step.fact) }
  }
}

pub proof fn clashes_are_real(clash: Clash, theorems: Theorems, given: [Fact]) {
  require is_clash(clash, theorems, given)
  claim not logic.is_possible(theorems, given)

  prove every world: World { not fits(world, theorems, given) } by {
    if fits(world, theorems, given) {
      chains_are_sound(clash.has, theorems, given, world)
      chains_are_sound(clash.lacks, theorems, given, world)
    }
  }
}
