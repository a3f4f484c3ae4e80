import json
import ./file { read_notebook }
import ./logic { has, lacks }
import ./matching { find_matches }
import ./members { answer, define, file_with_boolean, file_with_notes, our_week, state }
import ./sample { sample }
import ./shapes { convex, door, rectangle, rhombus, shapes, square, tile }
import ./wording { theorem_text }

fn by_name(ours: Notebook, theirs: Notebook, unticked: [Item] = []) -> Notebook {
  combine(ours, theirs, find_matches(ours, theirs, Matches {}), Set.of(unticked)).notebook
}

test "what's new takes our next numbers, and says the same there" {
  both = by_name(our_week(), file_with_boolean())
  expect both.properties[PropertyId(18)].name == "Boolean"
  expect [26, 27, 28].map(id => theorem_text(both, both.theorems[TheoremId(id)]))
    == ["division ring ⇒ semisimple", "Boolean ⇒ reduced", "Boolean + domain ⇒ field"]
  expect both.objects[ObjectId(17)].name == "ℤ/2ℤ"
  expect both.objects[ObjectId(17)].facts() == [has(PropertyId(1)), has(PropertyId(18))]
  expect (both.last_property, both.last_theorem, both.last_object) == (18, 28, 17)
  expect by_name(both, file_with_boolean()) == both
}

test "numbers go by the file's order, and skip those that we've deleted" {
  ours = shapes().edited(:delete_object(door))
  var file = Notebook { ..Notebook("Theirs"), last_object: 9 }
  for id in [9, 2, 5] { file.objects[ObjectId(id)] = Object { name: "was {id}" } }
  both = by_name(ours, read_notebook(json.encode(file)), unticked: [:object(ObjectId(2))])
  expect both.objects.map((id, it) => "{Int(id)}: {it.name}") == ["1: Tile", "3: was 9", "4: was 5"]
}

test "an unticked property takes with it all that mentions it, whole" {
  var file = shapes()
  define(edit file, ["cyclic"])
  cyclic = PropertyId(5)
  state(edit file, ["rhombus", "cyclic"], "square")
  state(edit file, ["rectangle"], "cyclic")
  answer(edit file, "Door", "cyclic", true)
  file.pinned = [
    Question { has: [cyclic, convex], lacks: [square] },
    Question { has: [convex], lacks: [square, cyclic] },
  ]

  expect by_name(shapes(), file, unticked: [:property(cyclic)]) == shapes()
}

test "a theorem or a question in another order isn't added again" {
  ours = Notebook { ..shapes(), pinned: [Question { has: [rhombus, convex], lacks: [square] }] }
  var file = Notebook("Theirs")
  define(edit file, ["Convex", "Rhombus", "Rectangle", "Square"])
  state(edit file, ["Rhombus", "Rectangle"], "Square")
  file.pinned = [Question { has: [PropertyId(1), PropertyId(2)], lacks: [PropertyId(4)] }]
  expect by_name(ours, file) == ours
}

test "our note stays, and an empty one is filled unless that's unticked" {
  (ours, field) = (copy sample().notebook, PropertyId(1))
  both = by_name(ours, file_with_notes())
  expect both.objects[ObjectId(2)].entry(field)?.note == "Flip the fraction."
  expect both.objects[ObjectId(3)] == ours.objects[ObjectId(3)]
  expect both.properties == ours.properties and both.title == ours.title
  unticked = by_name(ours, file_with_notes(), unticked: [:fact(ObjectId(2), PropertyId(2))])
  expect unticked.objects[ObjectId(2)] == ours.objects[ObjectId(2)]
}

test "a note with nothing to see counts as empty" {
  (spaced, noted) = (
    shapes().edited(:save_object(tile, "Tile", "\u{200b}")),
    shapes().edited(:save_object(tile, "Tile", "Glazed")),
  )
  expect by_name(spaced, noted) == noted and by_name(shapes(), spaced) == shapes()
}

test "a yes against our no doesn't overwrite it" {
  var file = shapes()
  answer(edit file, "Door", "square", true)
  expect by_name(shapes(), file).objects[door].facts()
    == [has(rectangle), lacks(square), has(square)]
}

expect by_name(
  Notebook { ..Notebook("Full"), last_object: Int.max_value() - 1 },
  shapes(),
) fails Problem.out_of_numbers
