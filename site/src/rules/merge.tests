import ./logic { TheoremId, has, lacks }
import ./members { answer, file_with_boolean, file_with_conflicts, our_week }
import ./notebook { Question }
import ./sample { sample }
import ./shapes { shapes }
import ./status { Tally, status_of, tally }

fn totals(catalog: Catalog) -> Tally {
  tally(catalog, catalog.notebook.objects.keys(), catalog.notebook.properties.keys())
}

fn conflict(theirs: Notebook, unticked: [Item]) -> Conflict? {
  _ = merged(sample(), theirs, Choices { unticked: Set.of(unticked) }) catch :conflict(found) {
    return found
  }

  none
}

test "a merge deduces what neither catalog had, and leaves the rest unknown" {
  both = merged(Catalog.of(our_week()), file_with_boolean(), Choices {})
  expect totals(both) == Tally { entered: 46, deduced: 234, unknown: 26 }
  expect status_of(both, ObjectId(17), PropertyId(17)) == :deduced_yes
  expect status_of(both, ObjectId(16), PropertyId(18)) == :unknown
}

test "a conflict has every object that's affected, and the chains of the first" {
  (local, noetherian) = (PropertyId(15), PropertyId(12))
  both = conflict(file_with_conflicts(), []) else panic("it conflicts with the sample")
  expect both.objects == [ObjectId(1), ObjectId(11)]
  expect (both.first.clash.has + both.first.clash.lacks).map(it => it.fact)
    == [has(local), lacks(local)]

  yes = Item.fact(ObjectId(1), PropertyId(3))
  one = conflict(file_with_conflicts(), [yes]) else panic("its theorem does too")
  expect one.objects == [ObjectId(11)] and one.first.clash.has.last()?.fact == has(noetherian)
  expect both.causes(sample().notebook, file_with_conflicts()) == [yes]
  expect one.causes(sample().notebook, file_with_conflicts()) == [:theorem(TheoremId(1))]
  expect conflict(file_with_conflicts(), [yes, :theorem(TheoremId(1))]) is none
}

test "a new object can break one of our theorems" {
  var file = file_with_conflicts()
  file.theorems.clear()
  answer(edit file, "ℤ", "local", false)
  file.properties[PropertyId(1)].name = "PID"
  answer(edit file, "R", "PID", true)
  answer(edit file, "R", "Noetherian", false)
  expect conflict(file, [])?.objects == [ObjectId(16)]
}

test "nothing is merged into a catalog with clutter" {
  ours = Catalog.of(Notebook { ..shapes(), pinned: [Question {}] })
  expect merged(ours, file_with_conflicts(), Choices {}) fails Obstacle.clutter(:empty_question)
}

test "a merge may not use up the numbering" {
  with_room = Notebook { ..Notebook("Full"), last_object: Int.max_value() - 3 }
  expect merged(Catalog.of(with_room), shapes(), Choices {}).notebook.objects.size == 2
  without = Notebook { ..with_room, last_object: Int.max_value() - each(1, 2) }
  expect merged(Catalog.of(without), shapes(), Choices {}) fails Obstacle.problem(:out_of_numbers)
}

test "a merge is stopped if the catalog isn't the one that was previewed" {
  var catalog = Catalog.of(our_week())
  expect merge_as_seen(
    edit catalog,
    file_with_boolean(),
    Choices {},
    sample().notebook,
  ) fails Outdated {}
  expect catalog.notebook == our_week()
}
