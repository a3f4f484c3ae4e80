import json
import test_tabs { BrowserTab, css, open_tab }
import ../helpers {
  click_each, edit_cell, from_menu, holding, last_toast, preview_merge, save_elsewhere,
  save_theorem, saved, stored_json, totals,
}
import ../rules/logic { PropertyId, has }
import ../rules/members { answer, define, state }
import ../rules/notebook { ObjectId }
import ../rules/sample { sample }

with test_tabs

fn ask(tab: BrowserTab) { from_menu(tab, "Delete redundant entries…") }

fn question(tab: BrowserTab) -> Text { tab.texts(css("dialog h2")).join("") }

// Each object's name, and then its entries.
fn listed(tab: BrowserTab) -> List<Text> { tab.texts(css(".redundant h3, .entries li")) }

fn expect_none(tab: BrowserTab) {
  ask(tab)
  expect question(tab) == "No redundant entries"
    and tab.texts(css("dialog footer button")) == ["Close"]
  tab.click("Close")
}

test "the sample has no redundant entries, and asking makes no step" {
  tab = open_tab("/")
  expect_none(tab)
  expect totals(tab) == [42, 188, 10] and tab.is_disabled("Undo")
  expect stored_json(tab) is none
}

test "the listed entries go when that's confirmed, as one step, and then read as deduced" {
  set_time_limit(120s)
  tab = open_tab("/")
  edit_cell(tab, "ℤ, PID: yes, deduced", "Enter yes")
  edit_cell(tab, "ℤ, UFD: yes, deduced", "Enter yes")
  edit_cell(tab, "ℤ[x], Euclidean: no, deduced", "Enter no")
  edit_cell(tab, "Weyl algebra, local: unknown", "Enter no")
  before = saved(tab)
  ask(tab)
  expect question(tab) == "Delete 3 redundant entries?" and tab.count(css("dialog input")) == 0
  expect listed(tab) == ["ℤ", "PID", "UFD", "ℤ[x]", "not Euclidean"]
  tab.click("Cancel")
  expect totals(tab) == [46, 185, 9] and saved(tab) == before

  ask(tab)
  tab.click("Delete them")
  expect last_toast(tab) == "Deleted 3 redundant entries." and totals(tab) == [43, 188, 9]
  tab.click("ℤ, UFD: yes, deduced")
  expect tab.texts(css(".chain .fact")) == ["Euclidean", "PID", "UFD"]
  expect tab.is_visible("Weyl algebra, local: no, entered")

  expect_none(tab)
  tab.click("Undo")
  expect totals(tab) == [46, 185, 9] and saved(tab) == before
  tab.click("Redo")
  expect totals(tab) == [43, 188, 9]
}

test "an entry with a note stays" {
  tab = open_tab("/")
  edit_cell(tab, "ℤ, PID: yes, deduced", "Enter yes", note: "Take a least element.")
  edit_cell(tab, "ℤ, UFD: yes, deduced", "Enter yes")
  ask(tab)
  expect question(tab) == "Delete 1 redundant entry?" and listed(tab) == ["ℤ", "UFD"]
  tab.click("Delete it")
  expect last_toast(tab) == "Deleted 1 redundant entry." and totals(tab) == [43, 187, 10]
  tab.click("ℤ, PID: yes, entered")
  expect tab.value("Note") == "Take a least element."
}

test "a new theorem can make an old entry redundant" {
  tab = open_tab("/theorems")
  save_theorem(tab, ["finite", "reduced"], "commutative")
  tab.click("Objects")
  ask(tab)
  expect listed(tab) == ["ℤ/6ℤ", "commutative"]
  tab.click("Delete it")
  expect totals(tab) == [41, 189, 10] and tab.is_visible("ℤ/4ℤ, commutative: yes, entered")
  tab.click("ℤ/6ℤ, commutative: yes, deduced")
  expect tab.texts(css(".chain li")).last()
    == "commutative From 1 and 2, by theorem 26: finite + reduced ⇒ commutative"
}

test "a proof by contradiction counts" {
  var notebook = Notebook("Our seminar")
  define(edit notebook, ["P", "Q", "R"])
  state(edit notebook, ["P"], "Q")
  state(edit notebook, ["P", "Q"], "R")
  for property in ["P", "R"] { answer(edit notebook, "X", property, false) }
  tab = holding(notebook)
  ask(tab)
  expect listed(tab) == ["X", "not P"]
  tab.click("Delete it")
  expect totals(tab) == [1, 1, 1]
  tab.click("X, P: no, deduced")
  expect tab.texts(css(".supposition")) == ["Suppose instead: P."]
}

test "an old catalog keeps its clutter, and a nameless object's nameless entry can be seen" {
  var notebook = Notebook("Old")
  define(edit notebook, ["P", "\u{200b}"])
  state(edit notebook, ["\u{200b}"], "P")
  answer(edit notebook, "\u{ad}", "P", false)
  wanted = copy notebook
  answer(edit notebook, "\u{ad}", "\u{200b}", false)
  tab = holding(notebook)
  ask(tab)
  expect listed(tab) == ["(no name)", "not (no name)"]
  tab.click("Delete it")
  expect saved(tab) == wanted
}

test "neither Enter nor the keys for Undo change anything, and Escape goes back to the menu" {
  tab = open_tab("/")
  edit_cell(tab, "ℤ, PID: yes, deduced", "Enter yes")
  before = saved(tab)
  ask(tab)
  expect tab.is_focused(css(".redundant"))
  for key in ["enter", "ctrl+z", "escape"] { tab.press(key) }
  expect tab.count(css("dialog")) == 0 and tab.is_focused("Catalog") and saved(tab) == before
}

const stopped =
  "Another tab has changed the catalog, so nothing was deleted. The list is now up to date."

fn with_pid() -> Notebook {
  var notebook = copy sample().notebook
  answer(edit notebook, "ℤ", "PID", true)
  notebook
}

fn without_euclidean(notebook: Notebook) -> Notebook {
  notebook.edited(:retract(ObjectId(1), PropertyId(3)))
}

test "another tab's change stops the first confirmation, and a waiting note is kept" {
  set_time_limit(120s)
  tab = open_tab("/")
  edit_cell(tab, "ℤ, PID: yes, deduced", "Enter yes")
  edit_cell(tab, "ℤ[x], Euclidean: no, deduced", "Enter no")
  tab.click("ℤ/6ℤ, local: unknown")
  tab.type("Note", "Mine")
  ask(tab)
  expect listed(tab) == ["ℤ", "PID", "ℤ[x]", "not Euclidean"]
  changed = without_euclidean(saved(tab))
  if each(true, false) {
    edit_cell(open_tab("/"), "ℤ, Euclidean: yes, entered", "Delete entry")
    expect listed(tab) == ["ℤ[x]", "not Euclidean"] and not tab.is_visible(stopped)
    tab.click("Delete it")
  } else {
    save_elsewhere(tab, changed, is_heard: false)
    tab.click("Delete them")
  }

  expect tab.is_visible(stopped) and saved(tab) == changed
  expect listed(tab) == ["ℤ[x]", "not Euclidean"]
  tab.click("Delete it")
  expect totals(tab) == [42, 187, 11] and tab.is_visible("ℤ, PID: yes, entered")
  expect tab.value("Note") == "Mine"
  tab.click("Undo")
  expect saved(tab) == changed and tab.is_disabled("Undo")
}

test "each new change stops a confirmation, even one that leaves the list as it was" {
  tab = holding(with_pid(), address: "/theorems")
  ask(tab)
  for title in ["First", "Second"] {
    changed = with_pid().edited(:retitle(title))
    save_elsewhere(tab, changed)
    expect not tab.is_visible(stopped)
    tab.click("Delete it")
    expect tab.is_visible(stopped) and saved(tab) == changed
  }

  tab.click("Delete it")
  expect saved(tab) == sample().notebook.edited(:retitle("Second"))
}

test "if the stopped confirmation finds none left, it says so and keeps the focus" {
  tab = holding(with_pid(), address: "/theorems")
  ask(tab)
  save_elsewhere(tab, without_euclidean(with_pid()), is_heard: false)
  tab.click("Delete it")
  expect tab.is_visible(stopped) and question(tab) == "No redundant entries"
  expect tab.is_focused(css(".redundant")) and saved(tab) == without_euclidean(with_pid())
}

test "of two tabs that ask, only the first deletes, and the other's waiting note is kept" {
  tab = holding(with_pid(), address: "/theorems")
  other = open_tab("/objects/1?property=4")
  other.type("Note", "Mine")
  for each_tab in [tab, other] { ask(each_tab) }
  tab.click("Delete it")
  expect question(other) == "No redundant entries"
  other.click("Close")
  expect other.value("Note") == "Mine" and other.is_disabled("Undo")
}

test "a deletion that the browser has no room for isn't said to be saved" {
  tab = holding(with_pid())
  tab.set_storage_full(true)
  ask(tab)
  tab.click("Delete it")
  expect last_toast(tab) == "That's only in this tab. Download a copy before you close it."
  expect totals(tab) == [42, 188, 10] and saved(tab) == with_pid()
}

fn expect_to_fit(tab: BrowserTab, width: F64, height: F64) {
  expect not tab.overflows_horizontally(css(".redundant"))
  for box in [css("dialog h2"), css("dialog footer")].map(part => tab.bounding_box(part)) {
    expect box.x >= 0.0 and box.x + box.width <= width
    expect box.y >= 0.0 and box.y + box.height <= height
  }
}

test "after a merge of 150 objects, the count and the buttons stay in sight on a phone" {
  set_time_limit(120s)
  properties: List<Str> = ["commutative", "field", "domain"]
  names = List.filled_by(150, at => "Ring {at + 1}" + if at == 0 { "o".repeat(80) } else { "" })
  var file = Notebook("Theirs")
  define(edit file, properties)
  for name in names {
    for property in properties { answer(edit file, name, property, true) }
  }

  tab = open_tab("/theorems")
  tab.resize(360, 640)
  preview_merge(tab, json.encode(file))
  tab.click("Merge")
  ask(tab)
  expect question(tab) == "Delete 300 redundant entries?"
  expect listed(tab) == names.flat_map(name => [copy name, "commutative", "domain"])
  expect_to_fit(tab, 360.0, 640.0)
  tab.scroll_by(css(".redundant"), 0, 100_000)
  expect_to_fit(tab, 360.0, 640.0)
  expect tab.bounding_box(css("h3", text: "Ring 150")).y < tab.bounding_box("Cancel").y

  click_each(tab, ["Delete them", "Objects"])
  expect totals(tab) == [192, 2288, 160]
  expect saved(tab).objects.values()[15..].all(it => it.facts() == [has(PropertyId(1))])
}

test "clicking at random in the question breaks nothing" {
  set_time_limit(120s)
  tab = holding(with_pid(), address: "/theorems")
  ask(tab)
  tab.run_random_steps(15)
}

test "the keyboard can come back to the list, to scroll it" {
  tab = holding(with_pid(), address: "/theorems")
  ask(tab)
  for key in ["tab", "shift+tab"] { tab.press(key) }
  expect tab.is_focused(css(".redundant"))
}
