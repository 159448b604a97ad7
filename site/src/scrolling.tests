// The page scrolls only when the player scrolls it, or at once on something that they did.
import test_tabs { BrowserTab, css, wait }
import ./helpers { open_game, save_of, scrolled, whole_century, write_note }

with test_tabs

// Most of every screen is out of this window, so whatever is brought into view moves the page.
fn on_a_sideways_phone(moves: Int) -> BrowserTab {
  tab = open_game(whole_century()[..moves])
  tab.resize(844, 390)
  tab.set_frame_rate(2)
  tab
}

fn expect_still(tab: BrowserTab, at: F64) {
  for _ in 0..3 {
    wait(2s)
    expect scrolled(tab) == at
  }
}

// Each kind of control, with how many moves of a century lead to the first.
const visits: List<(Int, List<Text>)> = [
  (2, ["Turn the valve as well", css("#response-pumps"), "Ask the analyst about brown water"]),
  (3, [css("#custom-valve .test"), css("#custom-pumps .drop"), "Strike it out", "Copy link"]),
  (3, ["Put one together", "Take it up", css("#custom-pumps .preserve"), "Rub out line 1"]),
  (4, [css("#response-clamp"), "Ask the analyst about a full tower"]),
  (
    59,
    [
      "Bye.",
      "Keeper 8 was here.",
      css("[aria-label='The note you found'] button:nth-of-type(2)"),
      "Leave the note",
      css("#life-5 text"),
      "Keep these again, knowing what you know",
      "Erase it and begin again",
      "Take the keys",
      "Start over",
      "Abandon it",
    ],
  ),
]

test "once a press has been answered, the page keeps still" {
  set_time_limit(120s)
  (moves, clicks) = visits[each(0..visits.size)]
  tab = on_a_sideways_phone(moves)
  for target in clicks {
    tab.click(target)
    expect_still(tab, scrolled(tab))
  }
}

test "neither a reload nor another tab's move scrolls the page, on any screen" {
  set_time_limit(120s)
  tab = on_a_sideways_phone(0)

  // These are the middle of a term, a handover, an arrival, the last handover and the ending.
  for count in [4, 5, 6, 59, 60] {
    tab.store(:local, "century", save_of(whole_century()[..count]))
    expect_still(tab, 0.0)
    tab.reload()
    expect_still(tab, 0.0)
  }
}

test "the ending opens at its top, though the last note was left from far down the page" {
  set_time_limit(120s)
  tab = on_a_sideways_phone(59)
  write_note(tab, ["a", "b", "c"])
  tab.hover("Leave the note")
  expect scrolled(tab) > 200.0
  tab.click("Leave the note")
  expect scrolled(tab) == 0.0 and tab.count(css(".ending")) == 1
}
