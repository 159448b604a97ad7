import test_tabs { BrowserTab, css, wait }
import ../helpers {
  chosen_row, lies_in, open_game, press_pointer, scrolled, valve_century, whole_century, window_of,
}

with test_tabs

test "a custom's pin tells its story, and points to its real cause" {
  tab = open_game(whole_century())
  tab.click(css("#life-4 text"))
  expect tab.texts(css(".story h2, .story p")) == [
    "4. Always ration the town.",
    "In 1907, Albie decided that rationing the town keeps brown water away.",
    "It came of obeying no. 3, “Never drive the pumps.”",
    "Given up in 1921, with 1 confirmed and 2 failed. Handed down by Ezra Tull and Agnes Thorne.",
    "What really brought brown water in 1905 was turning the valve in 1900, and it would have passed anyway.",
    "Rationing the town does nothing to the pipes.",
    "Nothing in it",
  ]
  expect tab.texts(css(".life.traced")) == ["3", "4"]

  // A year is 5.4 wide, from 200. The valve's row is at 84, and rationing's stroke at 445.
  expect tab.attribute(css("#life-4 .span"), "d") == "M237 445H313"
  expect tab.attribute(css("path.really"), "d") == "M200 84L237 445"
  expect tab.attribute(css("path.descent.traced"), "d") == "M227 365Q227 445 237 445"
  expect (tab.attribute(css("path.believed"), "d") else "").ends_with(" 838 65")
  expect tab.count(css("#life-4 .written")) == 2
}

test "the family tree chooses a custom too, and the tracing paper can be lifted" {
  tab = open_game(whole_century())
  descendant = css("[role=treeitem]", text: "18. Never clamp the leak. 1993")
  expect tab.attribute(descendant, "aria-level") == "4"
  numbers = tab.texts(css("[role=treeitem]")).map(row => Text(row.cut('.').0))
  expect numbers[..12].join(" ") == "1 2 3 4 6 11 15 17 5 7 12 18"
  tab.click(css("[role=treeitem]", text: "1. Do not touch the valve. 1901"))
  expect tab.texts(css(".verdict")) == ["Half right"] and tab.texts(css(".life.traced")) == ["1"]
  expect tab.attribute(css(".cause"), "cy") == "616"
  tab.type("Tracing paper", "0")
  expect tab.attribute(css(".overlay"), "opacity") == "0"
}

// Pointing at the custom's number brings it into view. Choosing it must move nothing.
fn choose_on_the_drawing(tab: BrowserTab, number: Int) {
  tab.hover(css("#life-{number} text"))
  before = scrolled(tab)
  press_pointer(tab)
  wait(1s)
  expect scrolled(tab) == before
}

test "choosing a custom on a sideways phone's drawing leaves the page where it is" {
  set_time_limit(120s)
  tab = open_game(whole_century())
  tab.resize(844, 390)
  tab.set_frame_rate(2)
  cause = tab.attribute(css("path.really"), "d")
  choose_on_the_drawing(tab, 5)
  expect tab.texts(css(".life.selected")) == ["5"]
  expect tab.attribute(css("path.really"), "d") == "M200 84L248 165" and cause != "M200 84L248 165"
  expect tab.texts(css(".story h2")) == ["5. Always clamp the leak."]
  expect tab.texts(chosen_row) == ["5. Always clamp the leak. 1909"]
}

fn is_chosen_row_shown(tab: BrowserTab) -> Bool {
  lies_in(tab.bounding_box(chosen_row), tab.bounding_box(css("[role=tree]")))
}

test "no choice on the drawing moves the page, and the story and the tree follow each one" {
  set_time_limit(120s)
  (width, height) = each((844, 390), (1000, 700), (390, 800), (1366, 800))
  tab = open_game(whole_century())
  tab.resize(width, height)
  tab.set_frame_rate(2)
  tab.reload()
  expect scrolled(tab) == 0.0 and is_chosen_row_shown(tab)

  // A phone's drawing is zoomed out, to reach every number. A branch of the tree is closed.
  if width == 390 { tab.click(css(".frame button:last-child")) }
  for key in ["home", "down", "down", "left"] { tab.press_in(css("[role=tree]"), key) }
  wait(3s)

  for number in 1..=19 {
    choose_on_the_drawing(tab, number)
    heading = tab.texts(css(".story h2"))[0]
    expect heading.starts_with("{number}. ") and tab.texts(css(".life.selected")) == ["{number}"]
    expect tab.texts(chosen_row)[0].starts_with(heading) and is_chosen_row_shown(tab)
  }
}

test "the keys bring their row into view, in the tree and in the window" {
  set_time_limit(120s)
  tab = open_game(valve_century(703, drops: true), number: 703)
  tab.resize(844, 390)
  tab.set_frame_rate(2)
  tab.focus(css("[role=tree]"))
  for key in ["home", "end", "up"] {
    tab.scroll_by(css(".story"), 0.0, -5000.0)
    tab.press(key)
    tab.press("enter")
    expect is_chosen_row_shown(tab) and lies_in(tab.bounding_box(chosen_row), window_of(844, 390))
  }
}
