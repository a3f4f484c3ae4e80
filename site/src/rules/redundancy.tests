import ./logic { PropertyId, Theorem, TheoremId }
import ./members { answer, define, state }
import ./merge { Choices, merged }
import ./notebook { Entry, Property }
import ./sample { sample }
import ./wording { fact_text }

fn listed_in(notebook: Notebook) -> List<Text> {
  Redundancies(Catalog.of(notebook)).listed.map((id, facts) => {
    "{notebook.objects[id].name}: {facts.map(fact => fact_text(notebook, fact)).join(", ")}"
  })
}

test "of entries that follow from each other, the older stay" {
  var notebook = copy sample().notebook
  for name in ["PID", "Dedekind", "UFD"] { answer(edit notebook, "A", name, true) }
  for name in ["Dedekind", "UFD", "PID"] { answer(edit notebook, "B", name, true) }
  expect listed_in(notebook) == ["A: Dedekind, UFD", "B: PID"]
}

test "an entry with a note stays even if it's the newer, unless the note has nothing to see" {
  var notebook = Notebook("Twins")
  define(edit notebook, ["P", "Q"])
  state(edit notebook, ["P"], "Q")
  state(edit notebook, ["Q"], "P")
  holds = each(true, false)
  for (object, note) in [("Argued", "See Lam."), ("Blank", " \u{200b}\u{a0}\u{ad}")] {
    answer(edit notebook, object, "P", holds)
    answer(edit notebook, object, "Q", holds, note: note)
  }

  expect listed_in(notebook)
    == if holds { ["Argued: P", "Blank: Q"] } else { ["Argued: not P", "Blank: not Q"] }
}

test "after a merge of all that we had deduced, just our own entries are left" {
  ours = sample()
  var file = copy ours.notebook
  for id, edit object in file.objects {
    object.entries = ours.notebook.properties.keys().filter_map(property => {
      Entry { fact: Fact { property, holds: try ours.answer(id, property) } }
    })
  }

  var catalog = merged(ours, file, Choices {})
  found = Redundancies(catalog)
  expect found.count() == 188
  delete_as_seen(edit catalog, found)
  expect catalog == ours
}

test "a list that was made for another notebook deletes nothing" {
  var notebook = copy sample().notebook
  answer(edit notebook, "ℤ", "PID", true)
  found = Redundancies(Catalog.of(notebook))
  changed = Catalog.of(notebook.edited(:delete_theorem(TheoremId(3))))
  var catalog = copy changed
  expect delete_as_seen(edit catalog, found) fails Outdated {}
  expect catalog == changed
}

type Small = Int where 1 <= it <= 4

// The slow way, which tries all 16 worlds.
fn worlds_for(notebook: Notebook, entries: [Entry]) -> List<List<PropertyId>> {
  all = notebook.properties.keys()
  List.filled_by(16, bits => all.filter(id => (bits >> (Int(id) - 1)) & 1 == 1)).filter(world => {
    entries.all(it => world.has(it.fact.property) == it.fact.holds)
      and notebook.theorems.all((_, it) => {
        world.has(it.conclusion) or it.premises.any(id => not world.has(id))
      })
  })
}

// Deletes the newest entry that has no note and rules out no world, until there's none.
fn by_truth_table(notebook: Notebook, entries: [Entry]) -> List<Entry> {
  for entry in reverse entries {
    others = entries.filter(it => it != entry)
    if entry.note != "why" and worlds_for(notebook, others) == worlds_for(notebook, entries) {
      return by_truth_table(notebook, others)
    }
  }

  entries
}

test "what's listed and what's left match a truth table" (
  rules: List<(Small, Small, Small)>,
  given: List<(Bool, Small, Bool, Small)>,
) {
  var notebook = Notebook("Generated")
  define(edit notebook, ["1", "2", "3", "4"])
  for (p, q, r) in rules {
    if p == r or q == r { continue }
    premises = Set.of([PropertyId(p), PropertyId(q)]).keys()
    theorem = Theorem { premises, conclusion: PropertyId(r) }
    notebook = notebook.edited(:save_theorem(none, theorem)) catch _ { continue }
  }

  for (is_first, property, holds, kind) in given {
    var next = copy notebook
    note = ["", "", "\u{200b}", "why"][kind - 1]
    answer(edit next, if is_first { "X" } else { "Y" }, "{property}", holds, note: note)
    if next.objects.all((_, it) => not worlds_for(next, it.entries).is_empty()) { notebook = next }
  }

  var catalog = Catalog.of(notebook), wanted = copy notebook
  found = Redundancies(catalog)
  for id, edit object in wanted.objects {
    kept = by_truth_table(notebook, object.entries)
    gone = object.entries.filter(it => not kept.has(it)).map(it => it.fact)
    expect found.listed.get(id) == if gone.is_empty() { none } else { some(gone) }
    object.entries = kept
  }

  delete_as_seen(edit catalog, found)
  expect catalog.notebook == wanted and Redundancies(catalog).count() == 0
}
