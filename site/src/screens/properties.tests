import test_tabs { css, open_tab }
import ../helpers { last_toast, save_form }

with test_tabs

test "a property counts and lists the objects that have it, lack it or are unknown" {
  tab = open_tab("/properties")
  expect tab.texts(css("tbody tr:nth-child(15) td"))[2..] == ["5", "3", "7"]
  tab.click("local")
  expect tab.texts(css("[aria-label='Have it'] li")) == ["ℚ", "ℤ/5ℤ", "ℤ/4ℤ", "ℚ[[x]]", "ℍ"]
  expect tab.texts(css("[aria-label='Lack it'] li")) == ["ℤ", "ℤ[x]", "ℤ[√−5]"]
  expect tab.texts(css(".theorems a")) == ["division ring ⇒ local", "Dedekind + local ⇒ Euclidean"]
}

test "a new property is unknown for every object" {
  tab = open_tab("/properties")
  save_form(tab, ["Add property"], "noetherian")
  expect tab.is_visible("The name “Noetherian” is taken.")
  tab.type("Name", "semisimple")
  tab.press("enter")
  expect tab.texts(css("tbody tr:nth-child(17) td"))[2..] == ["0", "0", "15"]
}

test "deleting a property says what goes with it" {
  tab = open_tab("/properties/15")
  tab.click("Delete")
  expect tab.is_visible("4 entered facts, 2 theorems and 1 pinned question will go too.")
  tab.click("Delete it")

  // ℤ loses field, division ring, Artinian, finite and simple, and ℚ[[x]] loses Euclidean.
  expect last_toast(tab) == "Deleted local. 6 deduced facts are withdrawn."
  tab.visit("/objects/9")
  expect tab.is_visible("Euclidean: unknown")
}

test "a property's name is taken or blank whatever its invisible characters" {
  tab = open_tab("/properties")
  save_form(tab, ["Add property"], "commu\u{ad}tative")
  expect tab.texts(css("dialog .alert")) == ["The name “commutative” is taken."]
  tab.type("Name", "\u{200b}")
  tab.click("Save")
  expect tab.texts(css("dialog .alert")) == ["Give it a name."]
}
