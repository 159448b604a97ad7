// The page scrolls only when the player scrolls it, or at once on something that they did.
import test_tabs { BrowserTab, css, wait }
import ./helpers { Stop, open_game, save_of, scrolled, whole_century_until, write_note }

with test_tabs

// Most of every screen is out of this window, so whatever is brought into view moves the page.
fn on_a_sideways_phone(stop: Stop) -> BrowserTab {
  tab = open_game(whole_century_until(stop))
  tab.resize(844, 390)
  tab.set_frame_rate(2)
  tab
}

fn expect_still(tab: BrowserTab, at: F64) {
  for _ in 0..3 {
    wait(2s)
    expect scrolled(tab) == at
  }
}

// Each kind of control, with where to find the first.
const visits: List<(Stop, List<Text>)> = [
  (
    :trouble(1904),
    ["Turn the valve as well", css("#response-pumps"), "Ask the analyst about brown water"],
  ),
  (
    :trouble(1906),
    [css("#custom-valve .test"), css("#custom-pumps .drop"), "Strike it out", "Copy link"],
  ),
  (
    :trouble(1906),
    ["Put one together", "Take it up", css("#custom-pumps .preserve"), "Rub out line 1"],
  ),
  (:trouble(1908), [css("#response-clamp"), "Ask the analyst about a full tower"]),
  (
    :desk(2000),
    [
      "Bye.",
      "Keeper 8 was here.",
      css("[aria-label='The note you found'] button:nth-of-type(2)"),
      "Leave the note",
      css("#life-5 text"),
      "Keep these again, knowing what you know",
      "Erase it and begin again",
      "Take the keys",
      "Start over",
      "Abandon it",
    ],
  ),
]

test "once a press has been answered, the page keeps still" {
  set_time_limit(120s)
  (stop, clicks) = visits[each(0..visits.size)]
  tab = on_a_sideways_phone(stop)
  for target in clicks {
    tab.click(target)
    expect_still(tab, scrolled(tab))
  }
}

test "neither a reload nor another tab's move scrolls the page, on any screen" {
  set_time_limit(120s)
  tab = on_a_sideways_phone(:arrival(1900))
  for stop in [Stop.trouble(1908), :desk(1910), :arrival(1910), :desk(2000), :ending] {
    tab.store(:local, "century", save_of(whole_century_until(stop)))
    expect_still(tab, 0.0)
    tab.reload()
    expect_still(tab, 0.0)
  }
}

test "the ending opens at its top, though the last note was left from far down the page" {
  set_time_limit(120s)
  tab = on_a_sideways_phone(:desk(2000))
  write_note(tab, ["a", "b", "c"])
  tab.hover("Leave the note")
  expect scrolled(tab) > 200.0
  tab.click("Leave the note")
  expect scrolled(tab) == 0.0 and tab.count(css(".ending")) == 1
}
