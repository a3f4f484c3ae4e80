import test_tabs { css, open_tab }
import ../helpers { save_form }

with test_tabs

test "the open questions are listed, each with what might settle it" {
  tab = open_tab("/questions")
  expect tab.texts(css("[aria-label=Open] li")) == [
    "Does PID imply Euclidean? Worth checking: ℤ[(1+√−19)/2]. open",
    "Does Bézout imply UFD? Worth checking: Algebraic integers. open",
    "Does Artinian imply local? Worth checking: ℤ/6ℤ and M₂(ℤ/2ℤ). open",
    "Does finite imply local? Worth checking: ℤ/6ℤ and M₂(ℤ/2ℤ). open",
    "Does local imply Noetherian? Worth checking: ℚ[x₁, x₂, …] and Algebraic integers. open",
    "Does simple imply Noetherian? It needs a new object or a new theorem. open",
    "Does simple imply local? Worth checking: M₂(ℤ/2ℤ) and Weyl algebra. open",
  ]

  expect tab.texts(css("[aria-label=Pinned] .standing"))
    == ["open", "open", "open", "counterexample", "proved"]
}

test "the chart reads from a row to a column" {
  tab = open_tab("/questions")
  euclidean_implies = css("tbody tr:nth-child(3) td:nth-child(6) a")
  expect tab.attribute(euclidean_implies, "aria-label") == "Does Euclidean imply UFD? proved"
  expect tab.count(css("tbody .mark.unknown")) == 7 and tab.count(css("tbody .mark")) == 16 * 15
  tab.click("Does UFD imply Euclidean? has a counterexample")
  expect tab.texts(css(".example a")) == ["ℤ[x]", "ℚ[x₁, x₂, …]"]
}

test "a counterexample takes its questions off the list" {
  tab = open_tab("/objects/14")
  tab.click("Enter no for local")
  tab.click("Questions")
  expect tab.count(css("[aria-label=Open] li")) == 4
  expect tab.is_visible("Does simple imply local? has a counterexample")
}

test "a long list has pages, and never stays on one that has gone" {
  tab = open_tab("/properties")
  save_form(tab, ["Add property"], "perfect")
  tab.click("Questions")
  expect tab.texts(css("[aria-label=Open] h2 small")) == ["39"]
  tab.click(css("[aria-label=Open] button", text: "4"))
  expect tab.count(css("[aria-label=Open] .questions li")) == 9
  tab.click("Undo")
  expect tab.count(css("[aria-label=Open] .questions li")) == 7
}
