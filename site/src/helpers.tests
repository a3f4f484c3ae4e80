// Steps and questions that the page tests share.
import test_tabs { BrowserTab, css }

pub fn last_toast(tab: BrowserTab) -> Text {
  text = tab.texts(css(".toast")).first() else return ""
  text.strip_suffix(" ×") else text
}

pub fn pick(tab: BrowserTab, field: Str, typed: Str) {
  tab.type(field, typed)
  tab.press("enter")
}
