import ./logic { Theorem, TheoremId, has, lacks }
import ./notebook { Question }
import ./shapes { add_theorem, convex, door, enter, rectangle, rhombus, shapes, square, tile }

fn row(catalog: Catalog, id: ObjectId) -> List<Bool?> {
  [square, rectangle, rhombus, convex].map(property => catalog.answer(id, property))
}

test "the shapes are filled in, forward and backward" {
  catalog = Catalog.of(shapes())
  expect row(catalog, tile) == [true, true, none, true]
  expect row(catalog, door) == [false, true, false, true]
}

test "a deduced fact stays until its last support is deleted" {
  var catalog = Catalog.of(shapes())
  catalog.apply(add_theorem([rhombus], convex))
  catalog.apply(enter(tile, has(rhombus)))
  catalog.apply(:delete_theorem(TheoremId(3)))
  expect catalog.answer(tile, convex) == true and catalog.answer(door, convex) is none
  catalog.apply(:retract(tile, rhombus))
  expect row(catalog, tile) == [true, true, none, none]
}

test "a fact, a new theorem and a changed one are each refused if they contradict" {
  var catalog = Catalog.of(shapes())
  weakened = Theorem { premises: [rectangle], conclusion: square }
  edits: List<Edit> = [
    enter(door, has(rhombus)),
    add_theorem([convex], rhombus),
    :save_theorem(TheoremId(2), weakened),
  ]

  for change in edits {
    expect catalog.apply(change) fails Refusal.contradiction(Contradiction { object: door, .. })
    expect catalog.notebook == shapes()
  }
}

test "an entered fact can be corrected, since the old answer doesn't count against the new" {
  var catalog = Catalog.of(shapes())
  catalog.apply(enter(door, has(square)))
  expect row(catalog, door) == [true, true, none, true]
}

test "a theorem that strengthens another is accepted, and applied" {
  var catalog = Catalog.of(shapes())
  catalog.apply(:retract(door, rectangle))
  expect catalog.answer(door, rhombus) is none
  catalog.apply(add_theorem([rhombus], square))
  expect catalog.answer(door, rhombus) == false
}

test "a catalog reads back, and one that contradicts itself doesn't" {
  catalog = Catalog.of(shapes())
  expect json.try_decode<Catalog>(json.encode(catalog)) == catalog
  absurd = shapes().edited(enter(tile, lacks(convex)))
  expect json.try_decode<Catalog>(json.encode(absurd)) is none
}

test "an edit can't bring in what a file couldn't" {
  var notebook = shapes()
  notebook.objects[door].name = "Door "
  var catalog = Catalog.open(notebook)
  expect catalog.apply(:save_object(none, "Door", "")) fails Refusal.problem(:name_taken("Door "))
  expect catalog.apply(:pin(Question {})) fails Refusal.problem(:empty_question)
}

test "a catalog that was saved with clutter is still read whole, and can be edited" {
  cluttered = Notebook { ..shapes(), pinned: [Question {}], last_object: Int.max_value() }
  var catalog = json.decode<Catalog>(json.encode(cluttered))
  expect catalog.notebook == cluttered
  expect catalog.apply(:save_object(none, "Kite", "")) fails Refusal.problem(:out_of_numbers)
  catalog.apply(enter(tile, has(rhombus)))
  expect catalog.answer(tile, rhombus) == true
}
