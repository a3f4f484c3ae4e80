import test_tabs { BrowserTab, css, open_tab }
import ../helpers { click_each, last_toast, save_form }

with test_tabs

fn group(tab: BrowserTab, title: Str) -> List<Text> { tab.texts(css("[aria-label={title}] .math")) }

test "an object's page sorts its properties, and gives each a reason" {
  tab = open_tab("/")
  tab.click("ℤ/6ℤ")
  expect tab.texts(css("[aria-label=Has] li")) == [
    "reduced Entered. 6 is squarefree.",
    "commutative Entered.",
    "Noetherian From Artinian, by theorem 19.",
    "Artinian From finite, by theorem 18.",
    "finite Entered.",
  ]

  expect group(tab, "Unknown") == ["local"] and group(tab, "Lacks").size == 10
  expect tab.is_visible("From commutative and not field, by theorem 22.")
  tab.click("Noetherian: yes, deduced")
  expect tab.texts(css(".chain .fact")) == ["finite", "Artinian", "Noetherian"]
}

test "a fact that chaining backward can't reach is proved by contradiction" {
  tab = open_tab("/")
  save_form(tab, ["Add object"], "R")
  expect group(tab, "Unknown").size == 16
  tab.click("Enter no for field")
  tab.click("Enter yes for finite")
  tab.click("domain: no, deduced")
  expect tab.texts(css(".panel .supposition")) == ["Suppose instead: domain."]
  expect tab.texts(css(".one-hand .fact"))
    == ["finite", "Artinian", "domain", "division ring", "simple", "commutative", "field"]
  expect tab.texts(css(".other-hand li")) == ["not field Entered."]
  expect tab.texts(css(".one-hand li"))[2] == "domain Supposed."
}

test "a name that's blank or taken is refused, and the form keeps what was typed" {
  tab = open_tab("/objects/1")
  save_form(tab, ["Edit"], "ℚ")
  expect tab.is_visible("The name “ℚ” is taken.") and tab.value("Name") == "ℚ"
  tab.type("Name", " ")
  tab.click("Save")
  expect tab.is_visible("Give it a name.")
  tab.type("Name", "Integers")
  tab.click("Save")
  expect tab.texts(css("h1")) == ["Integers"] and group(tab, "Has").size == 10
}

test "an object is deleted only after asking, and Undo brings it back" {
  tab = open_tab("/objects/1")
  tab.click("Delete")
  expect tab.is_visible("Its 2 entered facts will go too.")
  tab.click("Cancel")
  expect tab.texts(css("h1")) == ["ℤ"]
  click_each(tab, ["Delete", "Delete it"])
  expect last_toast(tab) == "Deleted ℤ." and tab.count(css("tbody tr")) == 14
  tab.back()
  expect tab.is_visible("There's no such object")
  tab.click("Undo")
  expect tab.texts(css("h1")) == ["ℤ"]
}

test "a double click enters one fact, though another button slides under the pointer" {
  tab = open_tab("/objects/12")
  _ = tab.bounding_box(css("main"))  // This needs layout, so the test runs in Chromium.
  tab.double_click("Enter no for UFD")
  expect group(tab, "Unknown") == ["local"]
}

test "a name can be typed in TeX, and is previewed" {
  tab = open_tab("/")
  tab.click("Add object")
  tab.type("Name", `\F_4[x]/(x^2)`)
  expect tab.texts(css("#name-hint")) == ["It will read 𝔽₄[x]/(x²)"]
  tab.click("Save")
  expect tab.texts(css("h1")) == ["𝔽₄[x]/(x²)"]
}

test "an object's name is taken or blank whatever its spacing and invisible characters" {
  tab = open_tab("/search")
  taken = "The name “Weyl algebra” is taken."
  cases = [("Weyl  algebra", taken), ("Weyl\u{a0}algebra", taken), ("\u{200b}", "Give it a name.")]
  for (name, reason) in cases {
    save_form(tab, ["Objects", "Add object"], name)
    expect tab.texts(css("dialog .alert")) == [reason]
    tab.click("Cancel")
  }

  for name in ["weyl algebra", "Weylalgebra"] {
    save_form(tab, ["Objects", "Add object"], name)
    expect tab.texts(css("h1")) == [name]
  }
}
