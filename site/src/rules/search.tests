import ./logic { TheoremId, has, lacks }
import ./shapes { add_theorem, convex, door, enter, rectangle, rhombus, shapes, square, tile }

test "an object whose property is unknown is a candidate, and not an example" {
  catalog = Catalog.of(shapes())
  question = implication(convex, rhombus)
  expect examples(catalog, question) == [door] and candidates(catalog, question) == [tile]
  expect standing(catalog, question) is :found
}

test "a question is open until there's a counterexample or a proof" {
  catalog = Catalog.of(shapes())
  question = implication(square, rhombus)
  expect standing(catalog, question) is :open
  expect standing(Catalog.of(shapes().edited(enter(tile, lacks(rhombus)))), question) is :found
  expect standing(Catalog.of(shapes().edited(add_theorem([square], rhombus))), question)
    is :impossible
}

test "an object isn't a candidate if its unknowns can't all go the right way at once" {
  kite = ObjectId(3)
  notebook = shapes().edited(:save_object(none, "Kite", "")).edited(enter(kite, has(rhombus)))
  catalog = Catalog.of(notebook)
  expect catalog.answer(kite, rectangle) is none and catalog.answer(kite, square) is none
  expect candidates(catalog, implication(rectangle, square)).is_empty()
}

test "the open implications are those that are neither proved nor refuted" {
  expect open_implications(Catalog.of(shapes())) == [
    implication(square, rhombus),
    implication(rhombus, square),
    implication(rhombus, rectangle),
    implication(rhombus, convex),
    implication(convex, rectangle),
  ]
}

test "a theorem raises its converses, and whether it needs each premise" {
  expect questions_about(shapes().theorems[TheoremId(2)]) == [
    implication(square, rectangle),
    implication(square, rhombus),
    implication(rhombus, square),
    implication(rectangle, square),
  ]
}
