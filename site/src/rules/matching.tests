import ./members { answer, define, file_with_boolean, file_with_other_names, our_week }
import ./sample { sample }

fn numbers(pairs: Map<PropertyId, PropertyId>) -> List<(Int, Int)> {
  pairs.map((id, own) => (Int(id), Int(own)))
}

fn by_hand(pairs: [(Int, Int)]) -> Matches {
  Matches { properties: Map.of(pairs, ((id, own)) => (PropertyId(id), PropertyId(own))) }
}

test "two new things that were given the same number don't match" {
  found = find_matches(our_week(), file_with_boolean(), Matches {})
  expect found.properties.size == 16 and not found.properties.has(PropertyId(17))
  expect found.objects.size == 15 and not found.objects.has(ObjectId(16))
}

test "names match as they read, and case only counts for objects" {
  var file = Notebook("Theirs")
  define(edit file, ["Division\u{a0} ring", "Be\u{301}z\u{ad}out", "Bezout"])
  for name in ["weyl algebra", "Weyl  algebra\u{200b}"] { answer(edit file, name, "Bezout", false) }
  found = find_matches(sample().notebook, file, Matches {})
  expect numbers(found.properties) == [(1, 2), (2, 7)]
  expect found.objects.map((id, own) => (Int(id), Int(own))) == [(2, 15)]
}

test "only a new property can be matched by hand, and only with one that nothing else matches" {
  var file = file_with_other_names()
  define(edit file, ["cuerpo"])
  named: List<(Int, Int)> = [(2, 5), (3, 15)]
  cases: List<(List<(Int, Int)>, List<(Int, Int)>)> = [
    ([(1, 4), (4, 1)], [(1, 4), (4, 1)]),
    ([(1, 4), (4, 4)], [(1, 4)]),
    ([(1, 5)], []),
    ([(2, 4)], []),
    ([(1, 17), (5, 4)], []),
  ]

  for (wanted, allowed) in cases {
    found = find_matches(sample().notebook, file, by_hand(wanted))
    expect numbers(found.properties) == named + allowed
  }
}
