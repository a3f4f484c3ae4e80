import ./logic { PropertyId, Theorem, TheoremId, has }
import ./notebook { Edit, Entry }
import ./shapes { add_theorem, convex, door, rectangle, rhombus, shapes, square, tile }

fn problem_in(notebook: Notebook) -> Problem? { find_flaw(notebook) else find_clutter(notebook) }

fn problem_with_pins(pinned: List<Question>) -> Problem? {
  problem_in(Notebook { ..shapes(), pinned })
}

const has_twice = Question { has: [square, square] }
const lacks_twice = Question { lacks: [square, square] }
const reordered = Question { has: [convex, square] }

test problem_with_pins {
  [Question {}]                                      => :empty_question
  [has_twice]                                        => :repeats_a_property(has_twice)
  [reordered, lacks_twice]                           => :repeats_a_property(lacks_twice)
  [Question { has: [square, convex] }, reordered]    => :repeated_question(reordered)
  [Question { has: [PropertyId(9), PropertyId(9)] }] => :gone
  [Question { lacks: [PropertyId(9)] }]              => :gone
  [Question { has: [square] }, Question { lacks: [square] }] => none
  [Question { has: [square], lacks: [square] }]      => none
}

test "a theorem can't be there twice, even in another order and with another note" {
  var notebook = shapes()
  notebook.theorems[TheoremId(3)] = Theorem {
    premises: [rhombus, rectangle],
    conclusion: square,
    note: "Again",
  }

  expect problem_in(notebook) == :twin_theorems(TheoremId(2), TheoremId(3))
}

test "two objects' names can't differ just in spaces at the ends, or in how an accent is typed" {
  var notebook = shapes()
  notebook.objects[tile].name = "Á"
  notebook.objects[door].name = each("Á ", "\u{a0}Á", "A\u{301}")
  expect problem_in(notebook) == :name_taken("Á")
}

test "an object can't have two entries for one property" {
  var notebook = shapes()
  notebook.objects[tile].entries.push(Entry { fact: has(square), note: "Again" })
  expect problem_in(notebook) == :damaged
}

test "a notebook with no number left to give out is refused" {
  last = Int.max_value()
  expect problem_in(Notebook { ..shapes(), last_object: last }) == :out_of_numbers
  expect problem_in(Notebook { ..shapes(), last_property: last }) == :out_of_numbers
  expect problem_in(Notebook { ..shapes(), last_theorem: last }) == :out_of_numbers
}

test "an edit that would use up the last number is refused, and doesn't panic" {
  last = Int.max_value() - 1
  notebook = Notebook { ..shapes(), last_object: last, last_property: last, last_theorem: last }
  change = each(
    Edit.save_object(none, "Kite", ""),
    Edit.save_property(none, "round", ""),
    add_theorem([rhombus], convex),
  )
  expect problem_in(notebook) is none and problem_in(notebook.edited(change)) == :out_of_numbers
}

test "a blank name in a file is given by its number" {
  expect problem_in(shapes().edited(:retitle("\u{200b}"))) == :blank_title
  expect problem_in(shapes().edited(:save_object(door, "\u{200b}", ""))) == :blank_object(door)
  expect problem_in(shapes().edited(:save_property(convex, "\u{ad}", "")))
    == :blank_property(convex)
}
