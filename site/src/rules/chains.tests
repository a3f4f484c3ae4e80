import ./logic { PropertyId }

test "a chain keeps only the steps that its goal rests on" {
  (a, b, c, d) = (has(PropertyId(1)), has(PropertyId(2)), has(PropertyId(3)), has(PropertyId(4)))
  first = Step { fact: a }
  aside = Step { fact: b, theorem: TheoremId(1), uses: [a] }
  second = Step { fact: c, theorem: TheoremId(2), uses: [a] }
  goal = Step { fact: d, theorem: TheoremId(3), uses: [c] }
  expect chain_to(goal, [first, aside, second]) == [first, second, goal]
  expect chain_to(first, [first, aside]) == [first]
}
