import test_tabs { css }
import ../editions { Edition }
import ../helpers { open_game }

with test_tabs

test "the rules open and close" {
  tab = open_game([])
  tab.click("How it works")
  expect tab.has_text(css("dialog"), "1 goodwill for a hunch, 2 for a habit and 4 for a ritual")
  tab.press("escape")
  expect tab.count(css("dialog")) == 0
}

test "the rules give the wordings that this century takes" {
  edition = Edition.all[each(0..Edition.all.size)]
  tab = open_game([], edition: edition)
  tab.click("How it works")
  for wording in [
    "“Never”, “Do not” or “Don’t”",
    "“touch the valve” or “turn the valve”",
    "extra spaces",
  ] {
    expect tab.has_text(css("dialog"), wording) == (edition is :third | :fourth)
  }

  expect tab.has_text(css("dialog"), "the handbook’s own words") == (edition is :first | :second)
}

test "the rules explain theories" {
  tab = open_game([])
  tab.click("How it works")
  for part in [
    "Hold up to 3",
    "you earn 2 goodwill",
    "it costs 2",
    "the whole line",
    "A pipe is proved",
  ] {
    expect tab.has_text(css("dialog"), part)
  }
}
