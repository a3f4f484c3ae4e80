// Nothing that's done in one tab erases what another has saved, unless the member had seen it or
// was stopped once and told.
import test_tabs { BrowserTab, css }
import ./helpers { click_each, last_toast, saved, totals, two_tabs }

with test_tabs

fn enter_no(tab: BrowserTab, cell: Str, note: Str = "") {
  tab.click("{cell}: unknown")
  tab.type("Note", note)
  tab.click("Enter no")
}

// The first tab has "Mine", which it failed to save, and the second has saved "Theirs" since.
fn tabs_that_differ() -> (BrowserTab, BrowserTab) {
  (tab, other) = two_tabs()
  enter_no(tab, "Weyl algebra, local")
  tab.set_storage_full(true)
  enter_no(tab, "ℤ/6ℤ, local", "Mine")
  tab.set_storage_full(false)
  enter_no(other, "ℤ[(1+√−19)/2], Euclidean", "Theirs")
  (tab, other)
}

test "another tab's edit ends Undo after a failed save too, and what wasn't saved stays" {
  (tab, other) = tabs_that_differ()
  tab.press("ctrl+z")
  other.reload()
  expect totals(other) == [44, 189, 7] and totals(tab) == [44, 188, 8]
  expect tab.is_disabled("Undo")
  other.click("ℤ[(1+√−19)/2], Euclidean: no, entered")
  expect other.value("Note") == "Theirs"
  click_each(tab, ["Catalog", "Download a copy"])
  expect tab.downloads()[0].text().contains("Mine")
  tab.reload()
  expect tab.browser_messages() == ["Leave site?"]
}

test "a later edit in that tab can be undone and redone there, and the other's save stays" {
  (tab, other) = tabs_that_differ()
  theirs = saved(other)
  enter_no(tab, "M₂(ℤ/2ℤ), local")
  tab.click("Undo")
  expect saved(other) == theirs and totals(tab) == [44, 188, 8] and tab.is_disabled("Undo")
  expect last_toast(tab) == "That's only in this tab. Download a copy before you close it."
  tab.click("Redo")
  expect saved(other) == theirs and tab.is_visible("M₂(ℤ/2ℤ), local: no, entered")
}
