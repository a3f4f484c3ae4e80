import test_tabs { css, open_tab }

with test_tabs

test "the page starts with the sample, filled in" {
  tab = open_tab("/")
  expect tab.texts(css(".summary")) == ["42 facts entered, 188 more deduced, and 10 still unknown."]
}
