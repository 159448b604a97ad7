import test_tabs { css, open_tab }

with test_tabs

test "the first screen notices if the valve is touched" {
  tab = open_tab("/")
  expect tab.is_visible("Nobody knows what the valve does.")
  tab.click(css(".valve"))
  expect tab.is_visible("And you’ve touched it already.")
}
