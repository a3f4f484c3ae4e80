// Steps and questions that the page tests share.
import json
import test_tabs { BrowserTab, css, open_tab }
import ./rules/notebook { Notebook }

pub fn last_toast(tab: BrowserTab) -> Text {
  text = tab.texts(css(".toast")).first() else return ""
  text.strip_suffix(" ×") else text
}

pub fn pick(tab: BrowserTab, field: Str, typed: Str) {
  tab.type(field, typed)
  tab.press("enter")
}

pub fn holding(ours: Notebook, address: Str = "/") -> BrowserTab {
  tab = open_tab(address)
  tab.store(:unsent, "catalog", json.encode(ours))
  tab
}

pub fn saved(tab: BrowserTab) -> Notebook {
  json.decode<Notebook>(tab.stored(:unsent, "catalog") else panic("it has been saved"))
}

// The facts that are entered, deduced and unknown, as the first screen gives them.
pub fn totals(tab: BrowserTab) -> List<Int> {
  tab.texts(css(".summary"))[0].replace(",", "").words().list().filter_map(word => word.to_int())
}

// Two tabs of one browser, which start from the sample.
pub fn two_tabs(address: Str = "/") -> (BrowserTab, BrowserTab) {
  (open_tab(address), open_tab("/"))
}

pub fn click_each(tab: BrowserTab, labels: [Str]) {
  for label in labels { tab.click(label) }
}
