import ./logic { has, lacks }
import ./notebook { Edit }
import ./search { implication }
import ./shapes { add_theorem, convex, door, enter, rectangle, rhombus, shapes, square, tile }

test "a fact rests on a theorem only if it has no other support" {
  var catalog = Catalog.of(shapes())
  expect resting_on(catalog, TheoremId(1)) == [(tile, has(rectangle)), (tile, has(convex))]
  expect resting_on(catalog, TheoremId(2)) == [(door, lacks(rhombus))]
  catalog.apply(add_theorem([square], convex))
  expect resting_on(catalog, TheoremId(1)) == [(tile, has(rectangle))]
  expect resting_on(catalog, TheoremId(4)).is_empty()
}

test "what would follow leaves out the fact itself, and what's known already" {
  kite = ObjectId(3)
  catalog = Catalog.of(shapes().edited(:save_object(none, "Kite", "")))
  expect would_follow(catalog, kite, has(square)) == [has(rectangle), has(convex)]
  expect would_follow(catalog, kite, lacks(convex)) == [lacks(square), lacks(rectangle)]
  expect would_follow(catalog, tile, has(rhombus)) is some([])
  expect would_follow(catalog, door, has(rhombus)) is none
}

// The first pinned question is open, and the door answers the second.
fn report_of(change: Edit) -> Text {
  pinned: List<Question> = [implication(square, rhombus), implication(rectangle, square)]
  before = Catalog.of(Notebook { ..shapes(), pinned })
  changes_between(before, Catalog.of(before.notebook.edited(change))).report("Done.")
}

test report_of {
  :retract(tile, square)            => "Done. 2 deduced facts are withdrawn."
  enter(tile, has(convex))          => "Done."
  :delete_object(door)              => "Done."
  :pin(implication(square, convex)) => "Done."
  add_theorem([square], rhombus)    => "Done. 1 new fact follows. That settles 1 pinned question!"
}
