import test_tabs { BrowserTab, css, open_tab }
import ../helpers { last_toast, pick }

with test_tabs

fn found(tab: BrowserTab) -> List<Text> { tab.texts(css(".example a.math")) }

fn candidates_shown(tab: BrowserTab) -> List<Text> {
  tab.texts(css("[aria-label='Worth checking'] li"))
}

test "a search lists what's known to fit, and keeps the unknowns apart" {
  tab = open_tab("/search")
  pick(tab, "That has", "ufd")
  pick(tab, "But lacks", "bezout")
  expect tab.texts(css("[aria-label=Answer] h2")) == ["Does UFD imply Bézout?"]
  expect found(tab) == ["ℤ[x]"] and tab.is_visible("1 object fits.")
  expect candidates_shown(tab) == ["ℚ[x₁, x₂, …] still to show: not Bézout"]
  tab.click("Why ℤ[x] fits")
  expect tab.texts(css(".chain .fact")) == ["UFD", "Noetherian", "not PID", "not Bézout"]
  tab.reload()
  expect found(tab) == ["ℤ[x]"]
}

test "a search for just a lack asks whether everything has the property" {
  tab = open_tab("/search")
  pick(tab, "But lacks", "commutative")
  expect tab.texts(css("[aria-label=Answer] h2")) == ["Does everything satisfy commutative?"]
  expect tab.texts(css(".standing")) == ["counterexample"] and tab.is_visible("3 objects fit.")
  expect found(tab) == ["ℍ", "M₂(ℤ/2ℤ)", "Weyl algebra"]
}

test "a search that the theorems rule out shows the proof" {
  tab = open_tab("/search?has=3&lacks=5")
  expect tab.texts(css(".standing")) == ["proved"]
  expect tab.texts(css(".one-hand li")) == [
    "Euclidean Supposed.",
    "PID From 1, by theorem 3: Euclidean ⇒ PID",
    "UFD From 2, by theorem 4: PID ⇒ UFD",
  ]
  expect tab.texts(css(".other-hand li")) == ["not UFD Supposed."]
}

test "an open question leads to the fact that would settle it" {
  tab = open_tab("/search")
  tab.click("Does PID imply Euclidean?")
  expect tab.texts(css(".standing")) == ["open"] and found(tab).is_empty()
  tab.click("not Euclidean")
  tab.click("Enter no")
  tab.back()
  expect tab.texts(css(".standing")) == ["counterexample"] and found(tab) == ["ℤ[(1+√−19)/2]"]
}

test "a question can be pinned and unpinned" {
  tab = open_tab("/search?has=14-15")
  expect found(tab) == ["ℤ/5ℤ", "ℤ/4ℤ"]
  tab.click("Pin")
  tab.visit("/search")
  tab.click("Is there an example of finite + local?")
  tab.click("Unpin")
  expect last_toast(tab) == "Unpinned." and tab.is_visible("Pin")
}

test "nonsense in the address is left out of the search" {
  tab = open_tab("/search?has=99-x-1-1&lacks=")
  expect tab.texts(css("[aria-label=Answer] h2")) == ["Is there an example of field?"]
}

test "Enter picks a property that begins with what was typed" {
  tab = open_tab("/search")
  pick(tab, "That has", "d")
  expect tab.texts(css("[aria-label=Answer] h2")) == ["Is there an example of division ring?"]
}

test "an object has to lack each property that's asked, and a long answer is cut short" {
  tab = open_tab("/search?has=9&lacks=12-7")
  expect tab.texts(css("[aria-label=Answer] h2")) == ["Does domain imply Noetherian or Bézout?"]
  expect found(tab).is_empty()
    and candidates_shown(tab) == ["ℚ[x₁, x₂, …] still to show: not Bézout"]
  tab.visit("/theorems/13")
  expect tab.is_visible("See ℤ/6ℤ.")
  tab.visit("/theorems/18")
  expect tab.is_visible("See ℚ and ℍ.")
  tab.visit("/theorems/14")
  expect tab.is_visible("See ℤ, ℤ[x], ℤ[√−5] and 6 more.")
}
