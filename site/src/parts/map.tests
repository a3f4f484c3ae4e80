import test_tabs { BrowserTab, css, open_tab }

with test_tabs

fn arrows_lit(tab: BrowserTab, theorem: Int) -> Int {
  tab.count(css(".arrow.lit[data-theorem='{theorem}']"))
}

test "an object's map is colored by its answers" {
  tab = open_tab("/objects/5")
  expect tab.texts(css(".node.yes")).sorted()
    == ["Artinian", "Noetherian", "commutative", "finite", "reduced"]
  expect tab.texts(css(".node.solid")).sorted() == ["commutative", "domain", "finite", "reduced"]
  expect tab.texts(css(".node.unknown")) == ["local"]
}

test "the map numbers the lines of the chosen proof, and lights its last step" {
  tab = open_tab("/objects/3")
  tab.click(css(".node", text: "division ring"))
  expect tab.texts(css(".panel h2")) == ["ℤ/5ℤ: division ring"]
  expect arrows_lit(tab, 20) == 2 and tab.count(css(".arrow.lit")) == 2
  for at, name in ["finite", "domain", "Artinian", "division ring"] {
    expect tab.texts(css(".line-number[data-for='{name}']")) == ["{at + 1}"]
  }
}

test "a theorem in the list lights up on the map while it has the focus" {
  tab = open_tab("/theorems")
  expect tab.count(css(".arrow")) == 19 and tab.count(css(".arrow.lit")) == 0
  tab.focus("Dedekind + UFD ⇒ PID")
  expect arrows_lit(tab, 23) == 2
}
