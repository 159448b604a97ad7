// The page scrolls only when the player scrolls it, or at once on something that they did.
import test_tabs { BrowserTab, css, wait }
import ./helpers {
  Stop, chosen_row, draft_lines, first_term, lies_in, moves_until, open_game, press_pointer,
  save_of, saved_moves, scrolled, theorizing_century, three_words, valve_century, whole_century,
  whole_century_until, window_of, write_note,
}

with test_tabs

// Most of every screen is out of this window, so whatever is brought into view moves the page.
fn on_a_sideways_phone(stop: Stop) -> BrowserTab {
  tab = open_game(whole_century_until(stop))
  tab.resize(844, 390)
  tab.set_frame_rate(2)
  tab
}

fn expect_still(tab: BrowserTab, at: F64) {
  for _ in 0..3 {
    wait(2s)
    expect scrolled(tab) == at
  }
}

// Each kind of control, with where to find the first.
const visits: List<(Stop, List<Text>)> = [
  (
    :trouble(1904),
    ["Turn the valve as well", css("#response-pumps"), "Ask the analyst about brown water"],
  ),
  (
    :trouble(1906),
    [css("#custom-valve .test"), css("#custom-pumps .drop"), "Strike it out", "Copy link"],
  ),
  (
    :trouble(1906),
    ["Put one together", "Take it up", css("#custom-pumps .preserve"), "Rub out line 1"],
  ),
  (:trouble(1908), [css("#response-clamp"), "Ask the analyst about a full tower"]),
  (
    :desk(2000),
    [
      "Bye.",
      "Keeper 8 was here.",
      css("[aria-label='The note you found'] button:nth-of-type(2)"),
      "Leave the note",
      css("#life-5 text"),
      "Keep these again, knowing what you know",
      "Erase it and begin again",
      "Take the keys",
      "Start over",
      "Abandon it",
    ],
  ),
]

test "once a press has been answered, the page keeps still" {
  set_time_limit(120s)
  (stop, clicks) = visits[each(0..visits.size)]
  tab = on_a_sideways_phone(stop)
  for target in clicks {
    tab.click(target)
    expect_still(tab, scrolled(tab))
  }
}

test "neither a reload nor another tab's move scrolls the page, on any screen" {
  set_time_limit(120s)
  tab = on_a_sideways_phone(:arrival(1900))
  for stop in [Stop.trouble(1908), :desk(1910), :arrival(1910), :desk(2000), :ending] {
    tab.store(:local, "century", save_of(whole_century_until(stop)))
    expect_still(tab, 0.0)
    tab.reload()
    expect_still(tab, 0.0)
  }
}

test "the ending opens at its top, though the last note was left from far down the page" {
  set_time_limit(120s)
  tab = on_a_sideways_phone(:desk(2000))
  write_note(tab, ["a", "b", "c"])
  tab.hover("Leave the note")
  expect scrolled(tab) > 200.0
  tab.click("Leave the note")
  expect scrolled(tab) == 0.0 and tab.count(css(".ending")) == 1
}

const windows = [(1366, 650), (1536, 730), (1366, 800), (390, 800)]

// Ezra has written his note, and has only the leak to clamp. The page is at its top.
fn before_the_last_decision(width: Int, height: Int) -> BrowserTab {
  tab = open_game(first_term()[..4])
  tab.resize(width, height)
  tab.set_frame_rate(4)
  write_note(tab, three_words)
  tab.scroll_by(css(".lines"), 0.0, -5000.0)
  expect scrolled(tab) == 0.0
  tab
}

// Pointing at the target itself would first scroll all of it into view.
fn press_corner(tab: BrowserTab, target: Str) {
  box = tab.bounding_box(target)
  tab.point_at(css("html"), box.x + 9.0, box.y + scrolled(tab) + 9.0)
  press_pointer(tab)
}

test "the analyst's button stays under the pointer after a term's last decision" {
  set_time_limit(120s)
  (width, height) = windows[each(0..windows.size)]
  tab = before_the_last_decision(width, height)
  press_corner(tab, css("#response-clamp"))

  button = "Ask the analyst about a full tower"
  tab.point_at(button, tab.bounding_box(button).width - 15.0, 10.0)
  wait(each(2s, 5s))
  press_pointer(tab)
  expect draft_lines(tab) == three_words
  expect tab.texts(css(".report .finding"))
    == ["Analyst: whatever brought a full tower in 1909 was done in 1900."]
  expect scrolled(tab) == 0.0
    and lies_in(tab.bounding_box(css(".handover h2")), window_of(width, height))
}

test "a double click on a term's last decision erases nothing, and doesn't leave the note" {
  set_time_limit(120s)
  (width, height) = windows[each(0..windows.size)]
  tab = before_the_last_decision(width, height)
  clamp = css("#response-clamp")
  tab.point_at(clamp, tab.bounding_box(clamp).width * each(0.5, 0.95), 35.0)
  tab.double_click(clamp)
  wait(2s)
  expect draft_lines(tab) == three_words and saved_moves(tab) == first_term()
  expect tab.texts(css(".handover h2")) == ["1910: Your ten years are up"]
  expect lies_in(tab.bounding_box(css(".handover h2")), window_of(width, height))
}

test "a term's last decision shows at once that it's over, wherever that leaves the desk" {
  set_time_limit(120s)

  // The response is pressed at the top of a phone, or at the foot of a window that the year's long
  // news will fill.
  (width, height, response_y) = each((320, 568, 10.0), (1366, 650, 635.0))
  tab = open_game(moves_until(:trouble(1988), theorizing_century(916)), number: 916)
  tab.resize(width, height)
  tab.set_frame_rate(4)
  response = css("#response-filters")
  tab.scroll_by(css(".year"), 0.0, tab.bounding_box(response).y - response_y)
  press_corner(tab, response)
  expect lies_in(tab.bounding_box(css(".handover hgroup")), window_of(width, height))
}

// Pointing at the custom's number brings it into view. Choosing it must move nothing.
fn choose_on_the_drawing(tab: BrowserTab, number: Int) {
  tab.hover(css("#life-{number} text"))
  before = scrolled(tab)
  press_pointer(tab)
  wait(1s)
  expect scrolled(tab) == before
}

test "choosing a custom on a sideways phone's drawing leaves the page where it is" {
  set_time_limit(120s)
  tab = open_game(whole_century())
  tab.resize(844, 390)
  tab.set_frame_rate(2)
  cause = tab.attribute(css("path.really"), "d")
  choose_on_the_drawing(tab, 5)
  expect tab.texts(css(".life.selected")) == ["5"]
  expect tab.attribute(css("path.really"), "d") == "M200 84L248 165" and cause != "M200 84L248 165"
  expect tab.texts(css(".story h2")) == ["5. Always clamp the leak."]
  expect tab.texts(chosen_row) == ["5. Always clamp the leak. 1909"]
}

fn is_chosen_row_shown(tab: BrowserTab) -> Bool {
  lies_in(tab.bounding_box(chosen_row), tab.bounding_box(css("[role=tree]")))
}

test "no choice on the drawing moves the page, and the story and the tree follow each one" {
  set_time_limit(120s)
  (width, height) = each((844, 390), (1000, 700), (390, 800), (1366, 800))
  tab = open_game(whole_century())
  tab.resize(width, height)
  tab.set_frame_rate(2)
  tab.reload()
  expect scrolled(tab) == 0.0 and is_chosen_row_shown(tab)

  // A phone's drawing is zoomed out, to reach every number. A branch of the tree is closed.
  if width == 390 { tab.click(css(".frame button:last-child")) }
  for key in ["home", "down", "down", "left"] { tab.press_in(css("[role=tree]"), key) }
  wait(3s)

  for number in 1..=19 {
    choose_on_the_drawing(tab, number)
    heading = tab.texts(css(".story h2"))[0]
    expect heading.starts_with("{number}. ") and tab.texts(css(".life.selected")) == ["{number}"]
    expect tab.texts(chosen_row)[0].starts_with(heading) and is_chosen_row_shown(tab)
  }
}

test "the keys bring their row into view, in the tree and in the window" {
  set_time_limit(120s)
  tab = open_game(valve_century(703, drops: true), number: 703)
  tab.resize(844, 390)
  tab.set_frame_rate(2)
  tab.focus(css("[role=tree]"))
  for key in ["home", "end", "up"] {
    tab.scroll_by(css(".story"), 0.0, -5000.0)
    tab.press(key)
    tab.press("enter")
    expect is_chosen_row_shown(tab) and lies_in(tab.bounding_box(chosen_row), window_of(844, 390))
  }
}
