import test_tabs { css, open_tab }
import ../helpers {
  choose, draft_lines, first_term, meet, open_game, save_of, saved_moves, whole_century,
}

with test_tabs

test "starting over asks first, and leaves nothing of the old game" {
  tab = open_game(first_term()[..2])
  tab.type("Line 1", "Half a thought")
  tab.click(css("#custom-valve .test"))
  tab.click("Start over")
  tab.click("Cancel")
  expect tab.texts(css(".year")) == ["1904"]

  tab.click("Start over")
  tab.click("Abandon it")
  tab.click("Begin the century")
  tab.click("Take the keys")
  expect tab.texts(css(".year")) == ["1900"] and tab.value("Line 1") == ""
  tab.click(css(".response:first-child"))
  expect tab.texts(css(".year")) == ["1902"]
}

test "agreeing to abandon one century doesn't erase the next, which another tab has begun" {
  first = open_game(first_term()[..2])
  second = open_tab("/")
  first.click("Start over")
  second.click("Start over")
  second.click("Abandon it")
  second.type("Works no.", "2")
  second.click("Begin the century")
  second.click("Take the keys")
  choose(second, :ice)
  first.click("Abandon it")
  expect second.stored(:local, "century") == save_of([meet(:ice)])
}

test "agreeing to abandon a century gives up a line that another tab wrote while it asked" {
  first = open_game(first_term()[..2])
  second = open_tab("/")
  first.click("Start over")
  second.type("Line 1", "Mind the eels")
  first.click("Abandon it")
  first.click("Begin the century")
  for tab in [first, second] {
    tab.click("Take the keys")
    expect tab.texts(css(".year")) == ["1900"] and draft_lines(tab) == ["", "", ""]
  }
}

// Each of the ending's buttons, with the answer that accepts its question.
const ways_out: List<(Text, Text)> = [
  ("Keep another works", "Erase it"),
  ("Keep these again, knowing what you know", "Erase it and begin again"),
]

test "leaving the ending asks first, and declining keeps every note" {
  set_time_limit(120s)
  (button, _) = ways_out[each(0..ways_out.size)]
  tab = open_game(whole_century())
  lines = tab.texts(css(".letter li"))
  tab.click(button)
  expect tab.stored(:local, "century") == save_of(whole_century())
  expect tab.has_text(css("dialog"), "Its notes, its customs and this ending will be lost.")
  if each(false, true) { tab.press("escape") } else { tab.click("Cancel") }
  expect tab.count(css("dialog")) == 0 and tab.texts(css(".letter li")) == lines
  tab.reload()
  expect lines.size == 33 and tab.texts(css(".letter li")) == lines
}

test "accepting doesn't erase a century that another tab began while the question was open" {
  set_time_limit(120s)
  (button, accept) = ways_out[each(0..ways_out.size)]
  first = open_game(whole_century())
  second = open_tab("/")
  first.click(button)
  second.click("Keep these again, knowing what you know")
  second.click("Erase it and begin again")
  second.click("Take the keys")
  choose(second, :bell)
  second.type("Line 1", "Mind the eels")
  first.click(accept)
  expect saved_moves(second) == [meet(:bell)] and second.value("Line 1") == "Mind the eels"
  expect first.texts(css(".year")) == ["1902"] and first.count(css("dialog")) == 0
}

test "a tab that slept through another's new century catches up when it accepts" {
  set_time_limit(120s)
  (button, accept) = ways_out[each(0..ways_out.size)]
  tab = open_game(whole_century())
  tab.click(button)
  tab.store(:local, "century", save_of([meet(:bell)]), is_heard: false)
  tab.click(accept)
  expect saved_moves(tab) == [meet(:bell)] and tab.texts(css(".year")) == ["1902"]
}
