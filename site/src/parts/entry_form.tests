import test_tabs { BrowserTab, css, open_tab }
import ../helpers { edit_cell, last_toast, stored_json }

with test_tabs

test "an entered fact fills in what follows, and lasts through a reload" {
  tab = open_tab("/")
  edit_cell(tab, "ℤ[(1+√−19)/2], local: unknown", "Enter yes", note: " A slip ")
  expect last_toast(tab) == "Entered. 1 new fact follows."
  expect tab.texts(css(".chain li")) == ["local Entered. A slip"]
  tab.reload()
  expect tab.is_visible("ℤ[(1+√−19)/2], Euclidean: yes, deduced")
  expect tab.texts(css(".summary")) == ["43 facts entered, 189 more deduced, and 8 still unknown."]
}

test "deleting an entry withdraws just what rested on it, and Undo brings that back" {
  tab = open_tab("/")
  edit_cell(tab, "ℤ/5ℤ, domain: yes, entered", "Delete entry")
  expect last_toast(tab) == "Entry deleted. 12 deduced facts are withdrawn."
  expect tab.is_visible("ℤ/5ℤ, field: unknown") and tab.is_visible("ℤ/5ℤ, Noetherian: yes, deduced")
  tab.press("ctrl+z")
  expect tab.is_visible("ℤ/5ℤ, field: yes, deduced") and tab.is_disabled("Undo")
  tab.click("Redo")
  expect tab.is_visible("ℤ/5ℤ, field: unknown")
}

test "a deduced fact that's also entered outlasts its old support" {
  tab = open_tab("/")
  edit_cell(tab, "ℤ/5ℤ, field: yes, deduced", "Enter yes")
  edit_cell(tab, "ℤ/5ℤ, domain: yes, entered", "Delete entry")
  expect last_toast(tab) == "Entry deleted." and tab.is_visible("ℤ/5ℤ, domain: yes, deduced")
}

test "a contradiction is refused with both chains, and the note is kept" {
  tab = open_tab("/")
  edit_cell(tab, "ℤ[x], Euclidean: no, deduced", "Enter yes", note: "By degree")
  expect tab.texts(css(".both"))
    == ["ℤ[x] would be both “PID” and “not PID”, so nothing was changed."]
  expect tab.texts(css("dialog .one-hand li"))
    == ["Euclidean your edit Entered. By degree", "PID From 1, by theorem 3: Euclidean ⇒ PID"]
  expect tab.texts(css("dialog .other-hand li"))
    == ["not PID Entered. The ideal (2, x) needs two generators."]

  tab.press("escape")
  expect tab.value("Note") == "By degree" and tab.is_disabled("Undo")
  expect stored_json(tab) is none
}

test "a note doesn't follow the form to another cell, or to the opposite answer" {
  tab = open_tab("/")
  tab.type("Note", "Half written")
  tab.click("ℤ, local: no, entered")
  expect tab.value("Note") == "Both (2) and (3) are maximal."
  tab.type("Note", "Two primes.")
  tab.press("enter")
  expect tab.texts(css(".chain li")) == ["not local Entered. Two primes."]
  tab.click("Change to yes")
  expect tab.texts(css(".chain li")) == ["local Entered."]
  expect last_toast(tab) == "Answer changed. 5 deduced facts are withdrawn."
}

test "a note in the panel is saved with its fact by the Yes and No beside the fact" {
  tab = open_tab("/objects/5?property=15")
  tab.type("Note", "Both (2) and (3) are maximal.")
  tab.click("Enter no for local")
  expect tab.texts(css(".chain li")) == ["not local Entered. Both (2) and (3) are maximal."]
}

test "a space after the old note doesn't count as rewriting it" {
  tab = open_tab("/objects/1?property=15")
  tab.type("Note", "Both (2) and (3) are maximal. ")
  expect tab.value("Note") == "Both (2) and (3) are maximal. " and tab.is_disabled("Save note")
  tab.click("Change to yes")
  expect tab.texts(css(".chain li")) == ["local Entered."]
}
