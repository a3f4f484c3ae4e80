// How far Undo and Redo go, and that they never erase another tab's save.
import test_tabs { css, open_tab }
import ../helpers {
  click_each, enter_no, from_menu, last_toast, save_form, save_unheard, saved, stored_json,
  tabs_that_differ, totals,
}

with test_tabs

test "Undo goes back 100 steps, and no further" {
  set_time_limit(240s)
  tab = open_tab("/search")  // It has the least to draw.
  for number in 1..=101 { save_form(tab, ["Catalog", "Rename…"], "{number}") }

  for _ in 0..100 { tab.click("Undo") }
  tab.click("Objects")
  expect last_toast(tab) == "Undone." and tab.texts(css("h1")) == ["1"] and tab.is_disabled("Undo")
  tab.press("ctrl+shift+z")
  expect last_toast(tab) == "Redone." and tab.texts(css("h1")) == ["2"]
}

test "Undo and Redo don't erase a save that this tab hasn't heard of yet" {
  button = each("Undo", "Redo")
  tab = open_tab("/objects/5")
  tab.click("Enter no for local")
  if button == "Redo" { tab.click("Undo") }
  theirs = save_unheard(tab)
  tab.click(button)
  expect stored_json(tab) == theirs and tab.is_disabled(button)
}

test "after an edit on top of such a save, Undo goes back to that save and no further" {
  tab = open_tab("/objects/12")
  tab.click("Enter no for local")
  theirs = save_unheard(tab)
  tab.click("Enter no for UFD")
  tab.click("Undo")
  expect stored_json(tab) == theirs and tab.is_disabled("Undo")
}

test "Undo brings back a replaced catalog with such a save in it" {
  tab = open_tab("/search")
  theirs = save_unheard(tab)
  click_each(tab, ["Catalog", "Start an empty catalog…", "Replace it"])
  expect stored_json(tab) == theirs
  tab.click("Replace it")
  expect stored_json(tab) != theirs
  tab.click("Undo")
  expect stored_json(tab) == theirs
}

test "another tab's edit ends Undo after a failed save too, and what wasn't saved stays" {
  (tab, other) = tabs_that_differ()
  tab.press("ctrl+z")
  other.reload()
  expect totals(other) == [44, 189, 7] and totals(tab) == [44, 188, 8]
  expect tab.is_disabled("Undo")
  other.click("ℤ[(1+√−19)/2], Euclidean: no, entered")
  expect other.value("Note") == "Theirs"
  from_menu(tab, "Download a copy")
  expect tab.downloads()[0].text().contains("Mine")
  tab.reload()
  expect tab.browser_messages() == ["Leave site?"]
}

test "a later edit in that tab can be undone and redone there, and the other's save stays" {
  (tab, other) = tabs_that_differ()
  theirs = saved(other)
  enter_no(tab, "M₂(ℤ/2ℤ), local")
  tab.click("Undo")
  expect saved(other) == theirs and totals(tab) == [44, 188, 8] and tab.is_disabled("Undo")
  expect last_toast(tab) == "That's only in this tab. Download a copy before you close it."
  tab.click("Redo")
  expect saved(other) == theirs and tab.is_visible("M₂(ℤ/2ℤ), local: no, entered")
}

test "a tab that deletes all that it couldn't save takes the other's save, and can't undo it" {
  (tab, other) = tabs_that_differ()
  tab.click("Delete entry")
  expect totals(tab) == [44, 189, 7] and totals(other) == [44, 189, 7] and tab.is_disabled("Undo")
}
