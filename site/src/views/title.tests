import test_tabs { css, open_tab }
import ../helpers { save_of }

with test_tabs

test "the first screen notices if the valve is touched" {
  tab = open_tab("/")
  expect tab.is_visible("Nobody knows what the valve does.")
  tab.click(css(".valve"))
  expect tab.is_visible("And you’ve touched it already.")
}

test "the first screen's valve can be touched with the keyboard" {
  tab = open_tab("/")
  tab.press("tab")
  expect not tab.is_focused("Begin the century")
  tab.press(each("space", "enter"))
  expect tab.is_visible("And you’ve touched it already.")
}

test "a century can't begin without a works number" {
  tab = open_tab("/")
  for mistake in ["", "0", "10000", "two"] {
    tab.type("Works no.", mistake)
    expect tab.is_disabled("Begin the century")
  }
}

test "the number that's typed is the one that's played" {
  number = each(1, 101, 4096, 9999)
  tab = open_tab("/")
  tab.type("Works no.", "{number}")
  tab.click("Begin the century")
  expect tab.stored(:local, "century") == save_of([], number: number)
}
