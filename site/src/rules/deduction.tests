import ./logic { Theorem, TheoremId }

const a = PropertyId(0)
const b = PropertyId(1)
const c = PropertyId(2)
const d = PropertyId(3)
const e = PropertyId(4)
const all: List<PropertyId> = [a, b, c, d, e]

fn theory_of(theorems: [Theorem]) -> Theory {
  var numbered = Theorems()
  for at, theorem in theorems { numbered[TheoremId(at + 1)] = theorem }
  Theory(numbered)
}

fn implies(premises: List<PropertyId>, conclusion: PropertyId) -> Theorem {
  Theorem { premises, conclusion }
}

fn answers_for(theorems: [Theorem], facts: [Fact]) -> List<Bool?> {
  theory = theory_of(theorems)
  if find_clash(theory, facts) is not none { return [] }
  answers = deduce(theory, facts, all)
  all.map(property => answers.get(property))
}

test "a property that leads to a false one by two roads is ruled out" {
  diamond = [implies([a], b), implies([a], c), implies([b, c], d)]
  expect answers_for(diamond, [lacks(d)]) == [false, none, none, false, none]
  theory = theory_of(diamond)
  if find_clash(theory, [lacks(d)]) is not none { panic("there's no clash") }
  expect find_proof(theory, [lacks(d)], lacks(a)) is some(:indirect(_))
  expect find_proof(theory, [lacks(d)], lacks(b)) is none
}

test "two properties that imply each other don't hold each other up" {
  circle = [implies([a], b), implies([b], a)]
  expect answers_for(circle, []) == [none, none, none, none, none]
  expect answers_for(circle, [lacks(b)]) == [false, false, none, none, none]
}

type Small = Int where 0 <= it <= 4

// The slow way, which tries all 32 worlds. It gives no answers if none of them fits.
fn by_truth_table(theorems: [Theorem], facts: [Fact]) -> List<Bool?> {
  worlds = List.filled_by(32, bits => all.filter(property => (bits >> Int(property)) & 1 == 1))
  fitting = worlds.filter(world => {
    facts.all(fact => world.has(fact.property) == fact.holds)
      and theorems.all(it => world.has(it.conclusion) or it.premises.any(p => not world.has(p)))
  })

  if fitting.is_empty() { return [] }
  all.map(property => match fitting.count(world => world.has(property)) {
    0 => some(false)
    count if count == fitting.size => some(true)
    else => none
  })
}

test "the answers match a truth table" (
  rules: List<(Small, Small, Small)>,
  given: List<(Small, Bool)>,
) {
  theorems = rules
    .filter(((p, q, r)) => p != r and q != r)
    .map(((p, q, r)) => implies([all[p], all[q]], all[r]))
  facts = given.map(((p, holds)) => Fact { property: all[p], holds })
  for count in 0..=min(facts.size, 4) {
    expect answers_for(theorems, facts[..count]) == by_truth_table(theorems, facts[..count])
  }
}

// What chaining alone reaches, the slow way. A theorem says that one of its premises fails or its
// conclusion holds, so when all but one of those are ruled out, the last is so.
fn by_chaining(theorems: [Theorem], facts: [Fact]) -> Set<Fact> {
  var known = Set.of(facts)
  for _ in all {
    for theorem in theorems {
      ways = Set.of(theorem.premises.map(lacks) + [has(theorem.conclusion)]).keys()
      left = ways.filter(way => not known.has(way.opposite()))
      if left.size == 1 { known.add(left[0]) }
    }
  }

  known
}

test "an entered fact takes one line, and nothing is supposed where chaining will do" (
  rules: List<(Small, Small, Small)>,
  given: List<(Small, Bool)>,
) {
  theorems = rules
    .filter(((p, q, r)) => p != r and q != r)
    .map(((p, q, r)) => implies([all[p], all[q]], all[r]))
  theory = theory_of(theorems)
  for count in 0..=min(given.size, 4) {
    facts = given[..count].map(((p, holds)) => Fact { property: all[p], holds })
    if find_clash(theory, facts) is not none { return }
    for fact in by_chaining(theorems, facts) {
      expect find_proof(theory, facts, fact) is some(:direct(chain))
        and (chain.size == 1) == facts.has(fact)
    }
  }
}

test "a proof takes the one theorem that gives its fact, and not a long way round" {
  long_way = [implies([a, b], c), implies([a, c], d), implies([a, d], e)]
  theory = theory_of(long_way + [implies([b], e)])
  facts = [has(a), has(b)]
  if find_clash(theory, facts) is not none { panic("there's no clash") }
  expect find_proof(theory, facts, has(e)) is some(:direct(chain))
    and chain.map(step => step.fact) == [has(b), has(e)]
}

// The round in which each fact is first reached, if each round applies every theorem to what the
// earlier ones reached. The given facts are round 0.
fn rounds_to_reach(theorems: [Theorem], facts: [Fact]) -> Map<Fact, Int> {
  var rounds = Map.of(facts, fact => (fact, 0))
  for round in 1..=all.size {
    earlier = Set.of(rounds.keys())
    for theorem in theorems {
      ways = Set.of(theorem.premises.map(lacks) + [has(theorem.conclusion)]).keys()
      left = ways.filter(way => not earlier.has(way.opposite()))
      if left.size == 1 and not earlier.has(left[0]) { rounds[left[0]] = round }
    }
  }

  rounds
}

// The most theorems that lie between a chain's last line and a given fact.
fn depth_of(chain: Chain) -> Int {
  var depths = Map<Fact, Int>()
  for step in chain {
    depths[step.fact] = step.uses.map(used => depths[used] + 1).max() else 0
  }

  depths[chain[chain.size - 1].fact]
}

test "no chain reaches a fact in fewer rounds than its proof does" (
  rules: List<(Small, Small, Small)>,
) {
  theorems = rules
    .filter(((p, q, r)) => p != r and q != r)
    .map(((p, q, r)) => implies([all[p], all[q]], all[r]))
  theory = theory_of(theorems)

  // Each digit, in base 3, says that a property is unknown, a yes or a no.
  for digits in 0..3.pow(all.size) {
    facts = all.filter_map(property => match digits / 3.pow(Int(property)) % 3 {
      0 => none
      digit => some(Fact { property, holds: digit == 1 })
    })

    if find_clash(theory, facts) is not none { continue }
    for fact, round in rounds_to_reach(theorems, facts) {
      expect find_proof(theory, facts, fact) is some(:direct(chain)) and depth_of(chain) == round
    }
  }
}
