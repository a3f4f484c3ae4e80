import test_tabs { open_tab }

with test_tabs

test "an address that means nothing leads back to the table" {
  tab = open_tab("/nowhere")
  tab.click("Go to the table")
  expect tab.is_visible("Thursday ring seminar")
}
