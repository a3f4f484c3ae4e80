import test_tabs { css, open_tab }

with test_tabs

test "the page starts with the sample, filled in, and shows a proof" {
  tab = open_tab("/")
  expect tab.texts(css(".summary")) == ["42 facts entered, 188 more deduced, and 10 still unknown."]
  expect tab.texts(css(".panel h2")) == ["ℤ/5ℤ: field"]
  expect tab.texts(css(".chain li")) == [
    "finite Entered. It has five elements.",
    "domain Entered. 5 is prime.",
    "Artinian From 1, by theorem 18: finite ⇒ Artinian",
    "division ring From 2 and 3, by theorem 20: Artinian + domain ⇒ division ring",
    "simple From 4, by theorem 15: division ring ⇒ simple",
    "commutative From 1 and 4, by theorem 21: finite + division ring ⇒ commutative",
    "field From 5 and 6, by theorem 22: commutative + simple ⇒ field",
  ]
}

test "a proof can run backward from a false conclusion" {
  tab = open_tab("/")
  tab.click("ℤ[x], Bézout: no, deduced")
  expect tab.texts(css(".panel h2")) == ["ℤ[x]: not Bézout"]
  expect tab.texts(css(".chain li")) == [
    "Noetherian Entered. Hilbert's basis theorem.",
    "not PID Entered. The ideal (2, x) needs two generators.",
    "not Bézout From 1 and 2, by theorem 24 backward: Bézout + Noetherian ⇒ PID",
  ]
}

test "an unknown cell has no proof" {
  tab = open_tab("/")
  tab.click("ℤ/6ℤ, local: unknown")
  expect tab.texts(css(".panel h2")) == ["ℤ/6ℤ: local?"] and tab.count(css(".chain")) == 0
}

test "the arrows move among the cells, and stop at the edge" {
  tab = open_tab("/")
  tab.click("ℚ, field: yes, entered")
  for key in ["left", "up", "up", "right"] { tab.press(key) }
  expect tab.is_focused("ℤ, division ring: no, deduced")
  expect tab.texts(css(".panel h2")) == ["ℤ: not division ring"]
}

test "the filter reads descriptions too, and the panel keeps to a row that shows" {
  tab = open_tab("/")
  tab.type("Filter objects", "quaternions")
  test_tabs.wait(1s)
  expect tab.texts(css("tbody .math")) == ["ℍ"] and tab.texts(css(".panel h2")) == ["ℍ: not field"]
}

test "an unknown cell says what each answer would lead to" {
  tab = open_tab("/")
  tab.click("ℤ[(1+√−19)/2], Euclidean: unknown")
  expect tab.texts(css(".what-if"))
    == ["A yes would settle nothing else.", "A no would also give not local."]
}

test "a row's marks look as its answers say" {
  tab = open_tab("/")
  marks = ["yes.solid", "yes", "no.solid", "no", "unknown"]
  expect marks.map(kind => tab.count(css("tbody tr:nth-child(5) .mark.{kind}"))) == [3, 5, 1, 10, 1]

  // These are the outlines of Lucide's tick and cross.
  expect tab.attribute(css("#cell-5-14 path"), "d") == "M20 6 9 17l-5-5"
  expect tab.attribute(css("#cell-5-9 path"), "d") == "M18 6 6 18M6 6l12 12"
}
