// Steps and questions that the page tests share.
import json
import test_tabs { BrowserTab, css, open_tab }
import ./rules/notebook { Notebook }

// Two tabs of one browser, which start from the sample.
pub fn two_tabs(address: Str = "/", other_address: Str = "/") -> (BrowserTab, BrowserTab) {
  (open_tab(address), open_tab(other_address))
}

pub fn holding(ours: Notebook, address: Str = "/") -> BrowserTab {
  tab = open_tab(address)
  save_elsewhere(tab, ours)
  tab
}

// Saves as another tab would. Unless it `is_heard`, the news doesn't reach the tabs that are open.
pub fn save_elsewhere(tab: BrowserTab, theirs: Notebook, is_heard: Bool = true) {
  tab.store(:unsent, "catalog", json.encode(theirs), is_heard: is_heard)
}

pub fn stored_json(tab: BrowserTab) -> Text? { tab.stored(:unsent, "catalog") }

pub fn saved(tab: BrowserTab) -> Notebook {
  json.decode<Notebook>(stored_json(tab) else panic("it has been saved"))
}

pub fn last_toast(tab: BrowserTab) -> Text {
  text = tab.texts(css(".toast")).first() else return ""
  text.strip_suffix(" ×") else text
}

// The facts that are entered, deduced and unknown, as the first screen gives them.
pub fn totals(tab: BrowserTab) -> List<Int> {
  tab.texts(css(".summary"))[0].replace(",", "").words().list().filter_map(word => word.to_int())
}

pub fn click_each(tab: BrowserTab, labels: [Str]) {
  for label in labels { tab.click(label) }
}

pub fn from_menu(tab: BrowserTab, item: Str) { click_each(tab, ["Catalog", item]) }

// Gives a file to the dialog that's asking for one.
pub fn choose_file(tab: BrowserTab, text: Str) {
  tab.add_file("theirs.json", "application/json", text.bytes)
  tab.type(css("input[type=file]"), "theirs.json")
}

pub fn open_file(tab: BrowserTab, text: Str) {
  from_menu(tab, "Open a file…")
  choose_file(tab, text)
}

pub fn preview_merge(tab: BrowserTab, text: Str) {
  from_menu(tab, "Merge a file…")
  choose_file(tab, text)
}

pub fn pick(tab: BrowserTab, field: Str, typed: Str) {
  tab.type(field, typed)
  tab.press("enter")
}
