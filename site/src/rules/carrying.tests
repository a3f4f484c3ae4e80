import ./combining { Item }
import ./logic { TheoremId }
import ./members { define, file_with_boolean, file_with_notes, file_with_other_names, our_week }
import ./notebook { Edit }
import ./sample { sample }

const pid = PropertyId(4)

// The file's DIP is our PID, and its Z6 is one of our objects.
fn matching_by_hand(object: Int) -> Choices {
  var choices = Choices {}
  choices.set_match(:property(PropertyId(1)), Int(pid))
  choices.set_match(:object(ObjectId(1)), object)
  choices
}

fn kept(choices: Choices, seen: Notebook, now: Notebook) -> (List<Int>, List<Int>) {
  by_hand = carried_over(choices, file_with_other_names(), seen, now).by_hand
  (by_hand.properties.map((_, own) => Int(own)), by_hand.objects.map((_, own) => Int(own)))
}

test "a match outlasts an edit just when it's still allowed" {
  ours = copy sample().notebook
  cases: List<(Edit, List<Int>, List<Int>)> = [
    (:save_object(none, "ℝ", ""), [4], [5]),
    (:save_property(pid, "principal", ""), [4], [5]),
    (:save_object(ObjectId(5), "ℤ₆", ""), [4], [5]),
    (:delete_property(pid), [], [5]),
    (:delete_object(ObjectId(5)), [4], []),
    (:save_property(none, "dip", ""), [], [5]),
    (:save_object(none, "Z6", ""), [4], []),
  ]

  for (change, properties, objects) in cases {
    expect kept(matching_by_hand(5), ours, ours.edited(change)) == (properties, objects)
  }
}

test "a match is dropped when ours is renamed to something else in the file" {
  seen = sample().notebook.edited(:delete_property(PropertyId(15)))
  expect kept(matching_by_hand(5), seen, seen.edited(:save_property(pid, "local", ""))) == ([], [5])
}

test "in another catalog, a match goes to the same name and never to the same number" {
  expect kept(matching_by_hand(16), our_week(), file_with_boolean()) == ([4], [])
  expect kept(matching_by_hand(3), sample().notebook, file_with_notes()) == ([1], [3])
}

test "what was left out with a new property stays out once we have that property" {
  (seen, boolean) = (copy sample().notebook, PropertyId(17))
  choices = Choices { unticked: Set.of([Item.property(boolean)]) }
  expect carried_over(choices, file_with_boolean(), seen, our_week()) == choices

  var now = copy seen
  define(edit now, ["Boolean"])
  expect carried_over(choices, file_with_boolean(), seen, now).unticked.keys() == [
    :property(boolean),
    :theorem(TheoremId(26)),
    :theorem(TheoremId(27)),
    :fact(ObjectId(16), boolean),
  ]
}
