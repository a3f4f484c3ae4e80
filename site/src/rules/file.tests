import ./notebook { Question }
import ./shapes { rhombus, shapes, square }

// It has every kind of record.
fn specimen() -> Notebook {
  Notebook { ..shapes(), pinned: [Question { has: [square], lacks: [rhombus] }] }
}

// Returns each way to cut the specimen's file just before `mark`.
fn cuts(mark: Str) -> List<(Text, Text)> {
  text = json.encode(specimen())
  var found = List<(Text, Text)>()
  for at in 0..text.size {
    if text[at..].starts_with(mark) { found.push((text[..at], text[at..])) }
  }

  found
}

test "whichever field is misspelled, the file is refused and that field is named" {
  for (before, after) in cuts(`":`) {
    misspelled = "{before.cut_last('"').1 else panic("a name is in quotes")}x"
    expect read_notebook("{before}x{after}") fails Unreadable.unknown_field(misspelled)
  }
}

test "wherever a field is added, and whatever it holds, the file is refused and it's named" {
  value = each("null", `""`, "7", "[]", `{"name": "Kite"}`)
  name = each("source", "Name", "", "objects.name")
  for (before, after) in cuts("}") {
    expect read_notebook("{before},\"{name}\":{value}{after}") fails Unreadable.unknown_field(name)
  }
}

test "a field that belongs in another kind of record is refused too" {
  text = json.encode(specimen())
  noted = text.replace(`"name":"Tile"`, `"name":"Tile","note":"Glazed"`)
  expect read_notebook(noted) fails Unreadable.unknown_field("note")
  flat = text.replace(`"holds":false}`, `"holds":false},"holds":true`)
  expect read_notebook(flat) fails Unreadable.unknown_field("holds")
}

test "a field that's empty may be left out or null, and a whole number may have a point" {
  text = json.encode(specimen())
  expect read_notebook(text) == specimen()
  for name in ["description", "note"] {
    expect read_notebook(text.replace(",\"{name}\":\"\"", "")) == specimen()
    expect read_notebook(text.replace("\"{name}\":\"\"", "\"{name}\":null")) == specimen()
  }

  expect read_notebook(text.replace(`"last_object":2`, `"last_object":2.0`)) == specimen()
  expect read_notebook(`{"title": "Bare", "properties": [], "theorems": [], "objects": []}`)
    == Notebook("Bare")
}

test "a field or a number that's written twice isn't read as just one of them" {
  text = json.encode(specimen())
  twice = each(
    text.replace(`"name":"Tile"`, `"name":"Tile","entries":[]`),
    text.replace(`[2,{"name":"Door"`, `[1,{"name":"Door"`),
  )
  expect read_notebook(twice) fails Unreadable.not_a_catalog
}

expect read_notebook(`{"title": "A recipe", "serves": 4}`) fails Unreadable.not_a_catalog
