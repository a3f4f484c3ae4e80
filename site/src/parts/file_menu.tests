import json
import test_tabs { BrowserTab, css, open_tab }
import ../helpers {
  click_each, from_menu, holding, last_toast, open_file, save_elsewhere, save_form, save_theorem,
  stored_json,
}
import ../rules/logic { TheoremId, lacks }
import ../rules/members { file_with_theorem_twice }
import ../rules/notebook { Notebook, Question }
import ../rules/shapes { convex, door, enter, shapes, square, tile }

with test_tabs

test "a downloaded copy opens in another member's browser" {
  tab = open_tab("/objects/14")
  tab.click("Enter no for local")
  save_form(tab, ["Catalog", "Rename…"], "Álgebra II")
  from_menu(tab, "Download a copy")
  expect tab.downloads().map(file => copy file.name) == ["Álgebra II.json"]

  other = open_tab("/", browser: "other")
  open_file(other, tab.downloads()[0].text())
  expect other.is_visible("Álgebra II") and other.is_visible("M₂(ℤ/2ℤ), local: no, entered")
  other.click("Undo")
  expect other.is_visible("Thursday ring seminar")
}

test "a file that's dropped is opened or refused like one that's chosen" {
  (text, answer) =
    each((json.encode(shapes()), "Opened “Shapes”."), ("[1, 2", "That file isn't a catalog."))
  tab = open_tab("/search")
  tab.add_file("theirs.json", "application/json", text.bytes)
  from_menu(tab, "Open a file…")
  tab.drop_files(css(".drop-zone"), ["theirs.json"])
  expect tab.screen().contains(answer)
}

test "a file that isn't a catalog changes nothing" {
  for text in ["", "[1, 2", `{"title": "A recipe"}`] {
    tab = open_tab("/")
    open_file(tab, text)
    expect tab.is_visible("That file isn't a catalog.") and stored_json(tab) is none
  }
}

test "a file that contradicts itself is refused with both chains" {
  tab = open_tab("/")
  open_file(tab, json.encode(shapes().edited(enter(tile, lacks(convex)))))
  expect tab.texts(css(".refusal .fact")) == ["square", "rectangle", "convex", "not convex"]
  expect tab.count(css(".refusal .badge")) == 0 and stored_json(tab) is none
}

test "a file that no edits could have made is refused, with the reason" {
  var twice = shapes(), spaced = shapes()
  twice.theorems[TheoremId(3)] = copy twice.theorems[TheoremId(1)]
  spaced.objects[door].name = "Tile "
  reordered: List<Question> = [
    Question { has: [square, convex] },
    Question { has: [convex, square] },
  ]
  doubled = Question { has: [square], lacks: [convex, convex] }
  cases: List<(Notebook, Text)> = [
    (twice, "Theorems 1 and 3 say the same thing."),
    (spaced, "The name “Tile” is taken."),
    (
      Notebook { ..shapes(), pinned: reordered },
      "The question “Is there an example of convex + square?” is pinned twice.",
    ),
    (
      Notebook { ..shapes(), pinned: List.filled(2, Question { has: [convex], lacks: [square] }) },
      "The question “Does convex imply square?” is pinned twice.",
    ),
    (Notebook { ..shapes(), pinned: [Question {}] }, "A pinned question has no properties."),
    (
      Notebook { ..shapes(), pinned: [Question { has: [square, square] }] },
      "The pinned question “Is there an example of square + square?” has a property twice.",
    ),
    (
      Notebook { ..shapes(), pinned: [doubled] },
      "The pinned question “Does square imply convex or convex?” has a property twice.",
    ),
    (Notebook { ..shapes(), last_object: Int.max_value() }, "The catalog's numbering has run out."),
  ]

  tab = open_tab("/search")
  for (notebook, reason) in cases {
    open_file(tab, json.encode(notebook))
    expect tab.texts(css("dialog .alert")) == ["That catalog can't be opened. {reason}"]
    expect stored_json(tab) is none
    tab.click("Cancel")
  }
}

test "a seminar can start from nothing, and every screen says what's missing" {
  tab = open_tab("/")
  click_each(tab, ["Catalog", "Start an empty catalog…", "Replace it"])
  for screen in ["Theorems", "Search", "Questions", "Objects"] {
    tab.click(screen)
    expect tab.count(css(".empty")) == 1
  }

  for name in ["cyclic", "abelian"] { save_form(tab, ["Add property"], name) }

  tab.click("Theorems")
  save_theorem(tab, ["cyc"], "abelian")
  save_form(tab, ["Objects", "Add object"], "S₃")
  tab.click("Enter no for abelian")
  expect tab.is_visible("cyclic: no, deduced")
  click_each(tab, ["Catalog", "Restore the sample…", "Replace it"])
  expect tab.count(css("tbody tr")) == 15
}

test "a download that won't open again says so" {
  tab = holding(Notebook { ..shapes(), pinned: [Question {}] })
  from_menu(tab, "Download a copy")
  expect last_toast(tab)
    == "This copy won't open until it's corrected in a text editor. A pinned question has no properties."
}

test "a download comes with a warning just when it wouldn't open" {
  set_time_limit(120s)
  var twice = shapes(), spaced = shapes()
  twice.theorems[TheoremId(3)] = copy twice.theorems[TheoremId(1)]
  spaced.objects[door].name = "Tile "
  notebooks: List<Notebook> = [
    shapes(),
    twice,
    spaced,
    Notebook { ..shapes(), pinned: [Question { has: [square], lacks: [square] }] },
    Notebook { ..shapes(), pinned: [Question { has: [square, square] }] },
    Notebook { ..shapes(), last_theorem: Int.max_value() },
  ]

  tab = holding(notebooks[each(0..notebooks.size)], address: "/search")
  from_menu(tab, "Download a copy")
  other = open_tab("/search", browser: "other")
  open_file(other, tab.downloads()[0].text())
  expect last_toast(tab).contains("won't open") == (last_toast(other) != "Opened “Shapes”.")
}

test "a download with a misspelled field is refused, and the reason names it" {
  tab = open_tab("/search")
  from_menu(tab, "Download a copy")
  download = tab.downloads()[0].text()
  (before, after) = download.cut_text(`"entries"`)
  open_file(tab, before + `"entires"` + (after else panic("ℤ has entries")))
  expect tab.texts(css("dialog .alert"))
    == ["That catalog can't be opened. It has a field that this page doesn't know: “entires”."]
  expect stored_json(tab) is none
}

test "a theorem that's there twice is given by both numbers, in the refusal and at the download" {
  tab = open_tab("/search")
  open_file(tab, json.encode(file_with_theorem_twice()))
  expect tab.texts(css("dialog .alert"))
    == ["That catalog can't be opened. Theorems 4 and 26 say the same thing."]
  tab.click("Cancel")
  save_elsewhere(tab, file_with_theorem_twice())
  from_menu(tab, "Download a copy")
  expect last_toast(tab)
    == "This copy won't open until it's corrected in a text editor. Theorems 4 and 26 say the same thing."
}

test "a download's warning gives the properties of a question that's pinned twice" {
  tab = open_tab("/search")
  pinned: List<Question> = [Question { has: [square, convex] }, Question { has: [convex, square] }]
  save_elsewhere(tab, Notebook { ..shapes(), pinned })
  from_menu(tab, "Download a copy")
  expect last_toast(tab).ends_with("“Is there an example of convex + square?” is pinned twice.")
}

test "the catalog's title can't be just an invisible character" {
  tab = open_tab("/search")
  save_form(tab, ["Catalog", "Rename…"], "\u{200b}")
  expect tab.texts(css("dialog .alert")) == ["Give it a name."]
}

test "a browser that saved two look-alike names reads both, and warns until one is renamed" {
  set_time_limit(120s)
  twins = sample().notebook.edited(:save_object(none, "Weyl  algebra", ""))
  tab = holding(twins, address: "/search")
  tab.visit("/")
  expect tab.count(css("tbody tr")) == 16
  expect tab.texts(css(".summary"))[0].starts_with("42 facts entered")
  from_menu(tab, "Download a copy")
  expect last_toast(tab)
    == "This copy won't open until it's corrected in a text editor. The name “Weyl algebra” is taken."

  other = open_tab("/search", browser: "other")
  open_file(other, tab.downloads()[0].text())
  expect other.is_visible("That catalog can't be opened. The name “Weyl algebra” is taken.")
  other.click("Cancel")

  tab.visit("/objects/16")
  save_form(tab, ["Edit"], "A₁")
  from_menu(tab, "Download a copy")
  expect last_toast(tab) == "Object saved."
  open_file(other, tab.downloads()[1].text())
  expect other.count(css("tbody tr")) == 16 and other.is_visible("A₁")
}

test "each blank name that a browser saved is warned of, and can be reached and renamed" {
  blank = "\u{200b}"
  blanks = shapes()
    .edited(:retitle(blank))
    .edited(:save_object(door, blank, ""))
    .edited(:save_property(convex, blank, ""))
  mendings: List<(Text, List<Text>)> = [
    ("The catalog's title is blank.", ["Catalog", "Rename…"]),
    ("Object 2 has no name.", ["Objects", "(no name)", "Edit"]),
    ("Property 4 has no name.", ["Properties", "(no name)", "Edit"]),
  ]

  tab = holding(blanks, address: "/search")
  for (reason, steps) in mendings {
    from_menu(tab, "Download a copy")
    expect last_toast(tab) == "This copy won't open until it's corrected in a text editor. {reason}"
    save_form(tab, steps, "Named")
  }

  from_menu(tab, "Download a copy")
  expect last_toast(tab) == "Property saved."
}
