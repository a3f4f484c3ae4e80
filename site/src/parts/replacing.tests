// When opening a file, restoring the sample or starting an empty catalog is stopped.
import json
import test_tabs { BrowserTab, css }
import ../helpers {
  choose_file, click_each, enter_no, from_menu, last_toast, saved, tabs_that_differ, totals,
  two_tabs,
}
import ../rules/sample { sample }

with test_tabs

const replacements: List<Text> = ["Restore the sample…", "Start an empty catalog…", "Open a file…"]

fn try_replacing(tab: BrowserTab, with_file: Notebook) {
  if tab.count(css("input[type=file]")) == 0 { return tab.click("Replace it") }
  choose_file(tab, json.encode(with_file))
}

const changed = "Another tab has changed the catalog, so nothing was replaced."

const not_shown =
  "Another tab has saved something that this one doesn't show, so nothing was replaced."

test "replacing is stopped once by a save that this tab doesn't show" {
  (tab, other) = tabs_that_differ()
  choice = each(replacements)
  from_menu(tab, choice)
  try_replacing(tab, sample().notebook)
  expect json.encode(saved(other)).contains("Theirs") and totals(other) == [44, 189, 7]
  expect tab.has_text(css("dialog"), not_shown) and totals(tab) == [44, 188, 8]
  if each(false, true) { click_each(tab, ["Cancel", "Catalog", copy choice]) }
  try_replacing(tab, sample().notebook)
  expected = if choice == "Start an empty catalog…" { [0, 0, 0] } else { [42, 188, 10] }
  expect totals(tab) == expected and totals(other) == expected
}

test "replacing is stopped once by a change since its question opened, which Undo brings back" {
  (tab, other) = two_tabs()
  (choice, has_changed) = (each(replacements), each(true, false))
  from_menu(tab, choice)
  if has_changed {
    enter_no(other, "Weyl algebra, local", "Theirs")
    try_replacing(tab, sample().notebook)
    expect totals(tab) == [43, 188, 9] and totals(other) == [43, 188, 9]
    expect tab.has_text(css("dialog"), changed)
  }

  try_replacing(tab, sample().notebook)
  expected = if choice == "Start an empty catalog…" { [0, 0, 0] } else { [42, 188, 10] }
  expect totals(tab) == expected and totals(other) == expected and tab.count(css("dialog")) == 0
  if has_changed {
    tab.click("Undo")
    expect totals(other) == [43, 188, 9] and other.value("Note") == "Theirs"
  }
}

test "each new change stops a replacement again" {
  (tab, other) = two_tabs()
  from_menu(tab, "Restore the sample…")
  for (cell, expected) in [("Weyl algebra, local", [43, 188, 9]), ("ℤ/6ℤ, local", [44, 188, 8])] {
    enter_no(other, cell)
    tab.click("Replace it")
    expect tab.texts(css("dialog h2, dialog p"))
      == ["Replace another tab's work too?", "{changed} Try again if you still mean to."]
    expect totals(other) == expected
  }

  tab.click("Replace it")
  expect last_toast(tab) == "Opened “Thursday ring seminar”." and totals(other) == [42, 188, 10]
}

test "a file that's refused doesn't count as the try that's stopped" {
  (tab, other) = two_tabs()
  from_menu(tab, "Open a file…")
  enter_no(other, "Weyl algebra, local")
  try_replacing(tab, Notebook(" "))
  expect tab.has_text(css("dialog"), "That catalog can't be opened.")
  try_replacing(tab, sample().notebook)
  expect totals(other) == [43, 188, 9] and tab.has_text(css("dialog"), changed)
}

test "a replacement that's stopped, even at a double click, leaves the screen and a waiting note" {
  (tab, other) = two_tabs("/objects/5?property=15")
  tab.type("Note", "Mine")
  from_menu(tab, "Restore the sample…")
  enter_no(other, "Weyl algebra, local")
  tab.double_click("Replace it")
  expect tab.address() == "/objects/5?property=15" and tab.value("Note") == "Mine"
}
