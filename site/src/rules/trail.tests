const a = PropertyId(1)
const b = PropertyId(2)
const c = PropertyId(3)
const d = PropertyId(4)

// Theorem 1 says that a and b imply c, and theorem 2 that c implies d.
fn small_theory() -> Theory {
  Theory(Map.of_pairs([
    (TheoremId(1), Theorem { premises: [a, b], conclusion: c }),
    (TheoremId(2), Theorem { premises: [c], conclusion: d }),
  ]))
}

fn worked_out(facts: [Fact]) -> List<Fact> {
  var trail = Trail()
  expect trail.assume(small_theory(), facts) is none
  trail.steps[facts.size..].map(step => step.fact)
}

expect worked_out([has(a), has(b)]) == [has(c), has(d)]
expect worked_out([has(a), lacks(d)]) == [lacks(c), lacks(b)]

test "nothing follows from an unknown premise, a false one or a true conclusion" {
  expect worked_out([has(a)]).is_empty()
  expect worked_out([lacks(a), has(b)]).is_empty()
  expect worked_out([has(d)]).is_empty()
}

test "a false conclusion doesn't say which of two unknown premises fails" {
  expect worked_out([lacks(d)]) == [lacks(c)]
}

test "a contradiction comes with a chain for each side" {
  var trail = Trail()
  clash = trail.assume(small_theory(), [lacks(d), has(a), has(b)]) else panic("there's a clash")
  expect clash.has.map(step => step.fact) == [has(a), has(b), has(c)]
  expect clash.lacks.map(step => step.fact) == [lacks(d), lacks(c)]
}
