import ./logic { Theorem, TheoremId }
import ./matching { find_matches }
import ./members {
  file_with_boolean, file_with_conflicts, file_with_notes, file_with_other_names, our_week,
}
import ./sample { sample }
import ./shapes { convex, rectangle, shapes, square, tile }

fn lines_for(ours: Notebook, theirs: Notebook, by_hand: Matches = Matches {}) -> List<Line> {
  Preview(ours, theirs, find_matches(ours, theirs, by_hand)).lines()
}

fn ticked(lines: [Line], unticked: [Item] = []) -> List<Text> {
  lines.filter(line => line.is_ticked(Set.of(unticked))).map(line => copy line.text)
}

test "only what we lack is listed, with each fact under its object" {
  lines = lines_for(our_week(), file_with_boolean())
  expect lines.map(line => copy line.text) == [
    "Boolean", "Boolean ⇒ reduced", "Boolean + domain ⇒ field", "ℤ[(1+√−19)/2]", "not Euclidean",
    "ℤ/2ℤ", "field", "Boolean",
  ]
  expect additions_text(lines) == "1 property, 2 theorems, 1 object and 3 facts"
  expect lines_for(file_with_boolean(), file_with_boolean()).is_empty()
}

test "what mentions an unticked object or property isn't ticked either" {
  lines = lines_for(sample().notebook, file_with_boolean())
  expect ticked(lines, unticked: [:property(PropertyId(17))]) == ["not Euclidean", "ℤ/2ℤ", "field"]
  expect ticked(lines, unticked: [:object(ObjectId(16))])
    == ["Boolean", "Boolean ⇒ reduced", "Boolean + domain ⇒ field", "not Euclidean"]
}

test "the lines use our names for whatever is matched" {
  expect ticked(lines_for(sample().notebook, file_with_other_names()))
    == ["DIP", "DIP ⇒ UFD", "Does UFD imply DIP?", "Z6", "not local"]
  by_hand = Matches {
    properties: Map.of_pairs([(PropertyId(1), PropertyId(4))]),
    objects: Map.of_pairs([(ObjectId(1), ObjectId(5))]),
  }

  expect ticked(lines_for(sample().notebook, file_with_other_names(), by_hand: by_hand))
    == ["Does UFD imply PID?", "not local"]
}

test "a yes against our no is listed as a new fact" {
  expect ticked(lines_for(sample().notebook, file_with_conflicts()))
    == ["UFD ⇒ Noetherian", "local", "not local"]
}

test "a fact's note is new, fills ours, or is shown beside ours" {
  lines = lines_for(sample().notebook, file_with_notes())
  expect lines.filter(is_listed).map(line => copy line.news) == [
    :new("Take a least element."),
    :fills("Flip the fraction."),
    :differs("It has five elements.", "Count them."),
  ]
  expect additions_text(lines) == "1 fact and 1 note"
}

fn noted(note: Str) -> Notebook {
  shapes()
    .edited(:save_property(convex, "convex", note))
    .edited(:save_object(tile, "Tile", note))
    .edited(:save_theorem(TheoremId(1), Theorem {
      premises: [square],
      conclusion: rectangle,
      note,
    }))
}

test "so is a description or a theorem's note, and an empty one in the file says nothing" {
  expect additions_text(lines_for(noted(""), noted("Theirs"))) == "1 note and 2 descriptions"
  expect lines_for(noted("Ours"), noted("Theirs")).map(line => copy line.news)
    == List.filled(3, News.differs("Ours", "Theirs"))
  expect lines_for(noted("Ours"), noted("")).is_empty()
}
