import ./flaws { find_flaw }
import ./logic { has, lacks }
import ./shapes { add_theorem, convex, door, enter, rectangle, rhombus, shapes, square, tile }

test "a new answer replaces the old one, and leaves the others" {
  notebook = shapes().edited(enter(door, has(square)))
  expect notebook.objects[door].facts() == [has(rectangle), has(square)]
  expect notebook.edited(:retract(door, rectangle)).objects[door].facts() == [has(square)]
}

test "renaming an object keeps its facts" {
  renamed = shapes().edited(:save_object(door, " Gate ", "Wide")).objects[door]
  expect renamed.name == "Gate" and renamed.facts() == [has(rectangle), lacks(square)]
}

test "a property takes its facts, theorems and questions with it" {
  notebook = shapes()
    .edited(:pin(Question { has: [rhombus], lacks: [square] }))
    .edited(:delete_property(square))
  expect notebook.theorems.keys() == [TheoremId(3)]
  expect notebook.objects[door].facts() == [has(rectangle)]
  expect notebook.pinned.is_empty() and find_flaw(notebook) is none
}

test "a deleted theorem's number isn't used again" {
  notebook = shapes().edited(:delete_theorem(TheoremId(3))).edited(add_theorem([rhombus], convex))
  expect notebook.theorems.keys() == [TheoremId(1), TheoremId(2), TheoremId(4)]
}

test "a theorem can't be entered twice, but can be saved over itself" {
  expect shapes().edited(add_theorem([rhombus, rectangle], square)) fails Problem.repeated_theorem(
    TheoremId(2)
  )
  noted = Theorem { premises: [square], conclusion: rectangle, note: "Plain" }
  expect shapes().edited(:save_theorem(TheoremId(1), noted)).theorems[TheoremId(1)] == noted
}

test "a theorem is saved with all of its premises, and its note" {
  long = Theorem { premises: [convex, rhombus, rectangle], conclusion: square, note: "Euclid" }
  expect shapes().edited(:save_theorem(none, long)).theorems.values()
    == shapes().theorems.values() + [long]
  expect shapes().edited(:save_theorem(TheoremId(2), long)).theorems[TheoremId(2)] == long
}

test "a theorem with fewer premises, more, or another conclusion isn't a repeat" {
  change = each(
    add_theorem([rectangle], square),
    add_theorem([rectangle, rhombus, convex], square),
    add_theorem([rectangle, rhombus], convex),
  )
  expect shapes().edited(change).theorems.size == 4
}

test "a question is pinned once, in whatever order it's asked" {
  (first, second) = (Question { has: [square, convex] }, Question { has: [convex, square] })
  notebook = shapes().edited(:pin(first)).edited(:pin(second))
  expect notebook.pinned == [first] and notebook.edited(:unpin(second)).pinned.is_empty()
}

test "an edit of something that was deleted is a problem" {
  notebook = shapes().edited(:delete_object(tile)).edited(:delete_property(convex))
  expect notebook.edited(enter(tile, has(square))) fails Problem.gone
  expect notebook.edited(:save_property(convex, "convex", "")) fails Problem.gone
  expect find_flaw(notebook.edited(enter(door, has(convex)))) == :gone
}

test "names have to differ, and case only counts for objects" {
  expect find_flaw(shapes().edited(:save_object(none, "Tile ", ""))) == :name_taken("Tile")
  expect find_flaw(shapes().edited(:save_object(none, "tile", ""))) is none
  expect find_flaw(shapes().edited(:save_property(none, "SQUARE", ""))) == :name_taken("square")
  expect find_flaw(shapes().edited(:save_property(none, " ", ""))) == :blank_name
}

expect find_flaw(Notebook { ..shapes(), last_object: 1 }) == :damaged
expect find_flaw(shapes().edited(add_theorem([rhombus, rhombus], convex))) == :damaged

expect find_flaw(Notebook { ..shapes(), pinned: List.filled(2, Question { has: [square] }) })
  == :damaged
