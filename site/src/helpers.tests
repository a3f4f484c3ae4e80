// Steps and questions that the page tests share.
import json
import test_tabs { BrowserTab, css, open_tab }
import ./rules/notebook { Notebook }

// Two tabs of one browser, which start from the sample.
pub fn two_tabs(address: Str = "/", other_address: Str = "/") -> (BrowserTab, BrowserTab) {
  (open_tab(address), open_tab(other_address))
}

pub fn holding(ours: Notebook, address: Str = "/") -> BrowserTab {
  tab = open_tab(address)
  save_elsewhere(tab, ours)
  tab
}

// Saves as another tab would. Unless it `is_heard`, the news doesn't reach the tabs that are open.
pub fn save_elsewhere(tab: BrowserTab, theirs: Notebook, is_heard: Bool = true) {
  tab.store(:unsent, "catalog", json.encode(theirs), is_heard: is_heard)
}

pub fn stored_json(tab: BrowserTab) -> Text? { tab.stored(:unsent, "catalog") }

pub fn saved(tab: BrowserTab) -> Notebook {
  json.decode<Notebook>(stored_json(tab) else panic("it has been saved"))
}

pub fn last_toast(tab: BrowserTab) -> Text {
  text = tab.texts(css(".toast")).first() else return ""
  text.strip_suffix(" ×") else text
}

// The facts that are entered, deduced and unknown, as the first screen gives them.
pub fn totals(tab: BrowserTab) -> List<Int> {
  tab.texts(css(".summary"))[0].replace(",", "").words().list().filter_map(word => word.to_int())
}

pub fn click_each(tab: BrowserTab, labels: [Str]) {
  for label in labels { tab.click(label) }
}

pub fn from_menu(tab: BrowserTab, item: Str) { click_each(tab, ["Catalog", item]) }

// Gives a file to the dialog that's asking for one.
pub fn choose_file(tab: BrowserTab, text: Str) {
  tab.add_file("theirs.json", "application/json", text.bytes)
  tab.type(css("input[type=file]"), "theirs.json")
}

pub fn open_file(tab: BrowserTab, text: Str) {
  from_menu(tab, "Open a file…")
  choose_file(tab, text)
}

pub fn preview_merge(tab: BrowserTab, text: Str) {
  from_menu(tab, "Merge a file…")
  choose_file(tab, text)
}

pub fn pick(tab: BrowserTab, field: Str, typed: Str) {
  tab.type(field, typed)
  tab.press("enter")
}

// Clicks each of `opening` to reach a form, types in one of its fields, and presses Save.
pub fn save_form(tab: BrowserTab, opening: [Str], text: Str, field: Str = "Name") {
  click_each(tab, opening)
  tab.type(field, text)
  tab.click("Save")
}

// Fills in a new theorem's form, from the Theorems screen.
pub fn type_theorem(tab: BrowserTab, premises: [Str], conclusion: Str) {
  tab.click("Add theorem")
  for premise in premises { pick(tab, "Whatever has all of", premise) }
  tab.type("Also has", conclusion)
}

pub fn save_theorem(tab: BrowserTab, premises: [Str], conclusion: Str) {
  type_theorem(tab, premises, conclusion)
  tab.click("Save")
}

// The premises that a theorem's form shows.
pub fn chips(tab: BrowserTab) -> List<Text> {
  tab.texts(css("dialog .chip")).map(chip => chip.replace(" ×", ""))
}

// Picks a cell of the table, and presses one of the buttons beside it.
pub fn edit_cell(tab: BrowserTab, cell: Str, button: Str, note: Str = "") {
  tab.click(cell)
  if not note.is_empty() { tab.type("Note", note) }
  tab.click(button)
}

pub fn enter_no(tab: BrowserTab, unknown_cell: Str, note: Str = "") {
  edit_cell(tab, "{unknown_cell}: unknown", "Enter no", note: note)
}

// Another tab enters a fact, and the news hasn't reached `tab`. Returns what that one saved.
pub fn save_unheard(tab: BrowserTab) -> Text? {
  other = open_tab("/objects/14", browser: "other")
  other.click("Enter no for local")
  save_elsewhere(tab, saved(other), is_heard: false)
  stored_json(other)
}

// The first tab has "Mine", which it failed to save, and the second has saved "Theirs" since.
pub fn tabs_that_differ() -> (BrowserTab, BrowserTab) {
  (tab, other) = two_tabs()
  enter_no(tab, "Weyl algebra, local")
  tab.set_storage_full(true)
  enter_no(tab, "ℤ/6ℤ, local", "Mine")
  tab.set_storage_full(false)
  enter_no(other, "ℤ[(1+√−19)/2], Euclidean", "Theirs")
  (tab, other)
}
