import ./logic { Theorem, has, lacks }
import ./search { implication }
import ./shapes { add_theorem, convex, door, enter, rectangle, rhombus, shapes, square, tile }

// The member saw the shapes, and another tab has made `theirs` since.
fn is_stopped(mine: Edit, theirs: Edit) -> Bool {
  is_outdated(mine, shapes(), shapes().edited(theirs))
}

test "an edit is stopped if one of its numbers now stands for another name" {
  renaming = Edit.save_property(rectangle, "round", "")
  expect is_stopped(enter(tile, has(rectangle)), renaming)
  expect is_stopped(add_theorem([rhombus], rectangle), renaming)
  expect is_stopped(:delete_theorem(TheoremId(1)), renaming)
  expect is_stopped(:pin(implication(rectangle, rhombus)), renaming)
  expect is_stopped(enter(door, lacks(rhombus)), :save_object(door, "Kite", ""))
  expect not is_stopped(add_theorem([rhombus], convex), renaming)
}

test "a theorem may use a property that was added after its form was opened" {
  expect not is_stopped(add_theorem([square], PropertyId(5)), :save_property(none, "regular", ""))
}

test "deleting a property is stopped by a new pinned question, if that mentions it" {
  expect is_stopped(:delete_property(square), :pin(implication(square, rhombus)))
  expect not is_stopped(:delete_property(convex), :pin(implication(square, rhombus)))
}
