import test_tabs { BrowserTab, css, open_tab }
import ../helpers {
  click_each, edit_cell, enter_no, last_toast, save_elsewhere, save_form, saved, stored_json,
  two_tabs,
}

with test_tabs

test "an entered fact fills in what follows, and lasts through a reload" {
  tab = open_tab("/")
  edit_cell(tab, "ℤ[(1+√−19)/2], local: unknown", "Enter yes", note: " A slip ")
  expect last_toast(tab) == "Entered. 1 new fact follows."
  expect tab.texts(css(".chain li")) == ["local Entered. A slip"]
  tab.reload()
  expect tab.is_visible("ℤ[(1+√−19)/2], Euclidean: yes, deduced")
  expect tab.texts(css(".summary")) == ["43 facts entered, 189 more deduced, and 8 still unknown."]
}

test "deleting an entry withdraws just what rested on it, and Undo brings that back" {
  tab = open_tab("/")
  edit_cell(tab, "ℤ/5ℤ, domain: yes, entered", "Delete entry")
  expect last_toast(tab) == "Entry deleted. 12 deduced facts are withdrawn."
  expect tab.is_visible("ℤ/5ℤ, field: unknown") and tab.is_visible("ℤ/5ℤ, Noetherian: yes, deduced")
  tab.press("ctrl+z")
  expect tab.is_visible("ℤ/5ℤ, field: yes, deduced") and tab.is_disabled("Undo")
  tab.click("Redo")
  expect tab.is_visible("ℤ/5ℤ, field: unknown")
}

test "a deduced fact that's also entered outlasts its old support" {
  tab = open_tab("/")
  edit_cell(tab, "ℤ/5ℤ, field: yes, deduced", "Enter yes")
  edit_cell(tab, "ℤ/5ℤ, domain: yes, entered", "Delete entry")
  expect last_toast(tab) == "Entry deleted." and tab.is_visible("ℤ/5ℤ, domain: yes, deduced")
}

test "a contradiction is refused with both chains, and the note is kept" {
  tab = open_tab("/")
  edit_cell(tab, "ℤ[x], Euclidean: no, deduced", "Enter yes", note: "By degree")
  expect tab.texts(css(".both"))
    == ["ℤ[x] would be both “PID” and “not PID”, so nothing was changed."]
  expect tab.texts(css("dialog .one-hand li"))
    == ["Euclidean your edit Entered. By degree", "PID From 1, by theorem 3: Euclidean ⇒ PID"]
  expect tab.texts(css("dialog .other-hand li"))
    == ["not PID Entered. The ideal (2, x) needs two generators."]

  tab.press("escape")
  expect tab.value("Note") == "By degree" and tab.is_disabled("Undo")
  expect stored_json(tab) is none
}

test "a note doesn't follow the form to another cell, or to the opposite answer" {
  tab = open_tab("/")
  tab.type("Note", "Half written")
  tab.click("ℤ, local: no, entered")
  expect tab.value("Note") == "Both (2) and (3) are maximal."
  tab.type("Note", "Two primes.")
  tab.press("enter")
  expect tab.texts(css(".chain li")) == ["not local Entered. Two primes."]
  tab.click("Change to yes")
  expect tab.texts(css(".chain li")) == ["local Entered."]
  expect last_toast(tab) == "Answer changed. 5 deduced facts are withdrawn."
}

test "two tabs build on each other's edits, and neither can undo the other's" {
  (first, second) = two_tabs()
  first.click("ℤ[(1+√−19)/2], local: unknown")
  enter_no(second, "ℤ[(1+√−19)/2], Euclidean")
  expect last_toast(second) == "Entered. 1 new fact follows. That settles 1 pinned question!"
  first.click("Enter yes")
  expect first.is_visible("That would be a contradiction")
  first.press("escape")
  first.click("Enter no")
  expect second.is_visible("ℤ[(1+√−19)/2], local: no, entered") and second.is_disabled("Undo")
}

test "an edit is checked against a save that this tab hasn't heard of yet" {
  other = open_tab("/", browser: "other")
  enter_no(other, "ℤ[(1+√−19)/2], Euclidean")
  tab = open_tab("/")
  tab.click("ℤ[(1+√−19)/2], local: unknown")
  save_elsewhere(tab, saved(other), is_heard: false)
  tab.click("Enter yes")
  expect tab.is_visible("That would be a contradiction")
}

test "a note in the panel is saved with its fact by the Yes and No beside the fact" {
  tab = open_tab("/objects/5?property=15")
  tab.type("Note", "Both (2) and (3) are maximal.")
  tab.click("Enter no for local")
  expect tab.texts(css(".chain li")) == ["not local Entered. Both (2) and (3) are maximal."]
}

test "a note no longer waits once it's saved" {
  tab = open_tab("/objects/1?property=15")
  tab.type("Note", "Two primes.")
  tab.click(each("Save note", "Change to yes"))
  tab.reload()
  expect tab.browser_messages().is_empty()
}

test "a note outlasts the entry in its cell, and the browser asks unless it's empty" {
  typed = each("Two primes.", "")
  tab = open_tab("/objects/1?property=15")
  tab.type("Note", typed)
  tab.click("Delete entry")
  expect tab.is_visible("ℤ: local?") and tab.value("Note") == typed
  tab.reload()
  expect tab.browser_messages().is_empty() == typed.is_empty()
}

test "a note doesn't carry over to another catalog" {
  tab = open_tab("/")
  tab.type("Note", "Half written")
  click_each(tab, ["Catalog", "Restore the sample…", "Replace it"])
  expect tab.value("Note") == ""
}

test "a space after the old note doesn't count as rewriting it" {
  tab = open_tab("/objects/1?property=15")
  tab.type("Note", "Both (2) and (3) are maximal. ")
  expect tab.value("Note") == "Both (2) and (3) are maximal. " and tab.is_disabled("Save note")
  tab.click("Change to yes")
  expect tab.texts(css(".chain li")) == ["local Entered."]
}

test "Back and Forward work as ever while a note waits, and a dialog still asks" {
  tab = open_tab("/")
  _ = tab.bounding_box(css("main"))  // This needs layout, so the test runs in Chromium.
  tab.type("Note", "Mine")
  tab.click("Theorems")
  tab.back()
  expect tab.address() == "/" and tab.value("Note") == "Mine"
  tab.forward()
  tab.click("Add theorem")
  tab.type("Proof or source (optional)", "By counting.")
  tab.back()
  expect tab.browser_messages() == ["Discard what you've typed?"]
  expect tab.address() == "/theorems" and tab.value("Proof or source (optional)") == "By counting."
}

test "saving one cell's note leaves the others waiting" {
  tab = open_tab("/")
  for cell in ["ℤ/6ℤ, local: unknown", "Weyl algebra, finite: no, deduced"] {
    tab.click(cell)
    tab.type("Note", "For {cell}")
  }

  tab.click("Weyl algebra, local: unknown")
  tab.type("Note", each("", "Neither x nor 1 − x is a unit."))
  tab.click("Enter no")
  expect tab.is_visible("Weyl algebra, local: no, entered")
  for cell in ["ℤ/6ℤ, local: unknown", "Weyl algebra, finite: no, deduced"] {
    tab.click(cell)
    expect tab.value("Note") == "For {cell}"
  }
}

test "a note doesn't land on the object that takes an undone object's number" {
  tab = open_tab("/search")
  save_form(tab, ["Objects", "Add object"], "ℝ")
  tab.click("field: unknown")
  tab.type("Note", "Every nonzero real has an inverse.")
  tab.click("Undo")
  save_form(tab, ["Objects", "Add object"], "ℤ/8ℤ")
  expect tab.value("Note") == ""
  tab.click("Enter no")
  expect tab.texts(css(".chain li")) == ["not field Entered."]
}

test "a note doesn't land in the catalog that another tab starts" {
  (tab, other) = two_tabs("/objects/1?property=1", other_address: "/search")
  tab.type("Note", "2 has no inverse.")
  click_each(other, ["Catalog", "Start an empty catalog…", "Replace it"])
  save_form(other, ["Objects", "Add property"], "abelian")
  save_form(other, ["Objects", "Add object"], "S₃")
  expect tab.is_visible("S₃: abelian?") and tab.value("Note") == ""
}

test "a note outlasts a rename, and the browser doesn't ask about it once its object is deleted" {
  tab = open_tab("/objects/5?property=15")
  tab.type("Note", "Mine")
  save_form(tab, ["Edit"], "Z6")
  expect tab.is_visible("Z6: local?") and tab.value("Note") == "Mine"
  click_each(tab, ["Delete", "Delete it"])
  tab.reload()
  expect tab.browser_messages().is_empty()
}

const stopped = "Another tab has changed this entry since you began your note, so nothing was done. Try again if you still mean to."

test "another tab's change to an entry stops the first Save note, and the second saves" {
  (theirs, answer) = each(("Change to yes", "local"), ("Save note", "not local"))
  detour: List<Text> = each([], ["Theorems", "Objects"])
  (tab, other) = two_tabs()
  enter_no(tab, "ℤ/6ℤ, local")
  tab.type("Note", "two maximal ideals")
  edit_cell(other, "ℤ/6ℤ, local: no, entered", theirs, note: "Theirs")
  click_each(tab, detour + ["Save note"])
  expect other.texts(css(".chain li")) == ["{answer} Entered. Theirs"]
  expect last_toast(tab) == stopped and tab.value("Note") == "two maximal ideals"
  tab.click("Save note")
  expect other.texts(css(".chain li")) == ["{answer} Entered. two maximal ideals"]
}

test "another tab's change to another cell doesn't stop a note" {
  (tab, other) = two_tabs()
  enter_no(tab, "ℤ/6ℤ, local")
  tab.type("Note", "two maximal ideals")
  enter_no(other, "Weyl algebra, local")
  tab.click("Save note")
  expect tab.texts(css(".chain li")) == ["not local Entered. two maximal ideals"]
}

test "an entry that another tab makes under a waiting note stops the first Change to no" {
  (tab, other) = two_tabs()
  for (each_tab, note) in [(tab, "Mine"), (other, "Theirs")] {
    each_tab.click("ℤ/6ℤ, local: unknown")
    each_tab.type("Note", note)
  }

  other.click("Enter yes")
  tab.click("Change to no")
  expect other.texts(css(".chain li")) == ["local Entered. Theirs"] and last_toast(tab) == stopped
  tab.click("Change to no")
  expect other.texts(css(".chain li")) == ["not local Entered. Mine"]
}

test "the rest of a double click isn't the second press" {
  (tab, other) = two_tabs("/objects/5?property=15")
  tab.type("Note", "Mine")
  click_each(other, ["ℤ/6ℤ, local: unknown", "Enter yes"])
  tab.double_click(each("Save note", "Change to no", "Delete entry"))
  expect other.texts(css(".chain li")) == ["local Entered."] and last_toast(tab) == stopped
}
