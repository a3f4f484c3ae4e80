// Another tab changes the properties while a theorem's form is open.
import test_tabs { BrowserTab, css, open_tab }
import ../helpers { click_each, last_toast, pick, totals, two_tabs }

with test_tabs

const premises_field = "Whatever has all of"
const conclusion_field = "Also has"
const proof_field = "Proof or source (optional)"

fn fill_in(tab: BrowserTab, premises: [Str], conclusion: Str) {
  tab.click("Add theorem")
  for premise in premises { pick(tab, premises_field, premise) }
  tab.type(conclusion_field, conclusion)
}

fn delete_property(tab: BrowserTab, name: Str) {
  tab.click("Properties")
  tab.click(css("tbody a", text: name))
  click_each(tab, ["Delete", "Delete it", "Objects"])
}

fn reason(tab: BrowserTab) -> Text { tab.texts(css("dialog .alert")).join(" ") }

fn stopped(what: Str) -> Text {
  "Another tab has changed this, so nothing was done. It has {what}. Try again if you still mean to."
}

test "a premise that another tab deletes stops the first Save, even after one more is picked" {
  (tab, other) = two_tabs("/theorems")
  fill_in(tab, ["local", "Bézout"], "Euclidean")
  tab.type(proof_field, "It's a valuation ring.")
  delete_property(other, "local")
  pick(tab, premises_field, "Noetherian")
  tab.click("Save")
  expect tab.count(css(".theorems li")) == 23 and totals(other) == [38, 178, 9]
  expect reason(tab) == stopped("deleted “local”")
  expect tab.value(proof_field) == "It's a valuation ring."
  other.click("Questions")
  expect other.is_visible("Does PID imply Euclidean? open")
}

test "the second Save takes what the form then shows" {
  (tab, other) = two_tabs("/theorems")
  fill_in(tab, ["local", "field"], "commutative")
  delete_property(other, "local")
  tab.click("Save")
  expect reason(tab) == stopped("deleted “local”")
  click_each(tab, ["Save", "field ⇒ commutative"])
  expect tab.address() == "/theorems/26"
}

test "a deleted conclusion stops the first Save, and the second asks for one" {
  (tab, other) = two_tabs("/theorems")
  fill_in(tab, ["field"], "local")
  delete_property(other, "local")
  tab.click("Save")
  expect reason(tab) == stopped("deleted “local”")
  tab.click("Save")
  expect reason(tab) == "Pick a conclusion."
}

test "deleting a property that isn't picked doesn't stop a theorem" {
  (tab, other) = two_tabs("/theorems")
  fill_in(tab, ["Bézout", "Noetherian"], "UFD")
  delete_property(other, "local")
  tab.click("Save")
  expect last_toast(tab) == "Theorem saved." and tab.is_visible("Bézout + Noetherian ⇒ UFD")
}

test "a theorem that's being edited keeps its typing when it goes with one of its properties" {
  (tab, other) = two_tabs("/theorems/25")
  tab.click("Edit")
  tab.type(conclusion_field, "Noetherian")
  tab.type(proof_field, "Its ideals are invertible.")
  delete_property(other, "local")
  pick(tab, premises_field, "domain")
  tab.click("Save")
  expect reason(tab) == stopped("deleted “local” and deleted theorem 25")
  expect tab.value(proof_field) == "Its ideals are invertible."
  tab.click("Save")
  expect tab.texts(css("hgroup"))
    == ["Dedekind + domain ⇒ Noetherian Theorem 26. Its ideals are invertible."]
}

test "a theorem's form closes if another tab deletes just that theorem" {
  (tab, other) = (open_tab("/theorems/25"), open_tab("/theorems/25"))
  tab.click("Edit")
  click_each(other, ["Delete", "Delete it"])
  expect tab.is_visible("There's no such theorem") and tab.count(css("dialog")) == 0
  other.click("Undo")
  expect tab.is_visible("Edit") and tab.count(css("dialog")) == 0
}
