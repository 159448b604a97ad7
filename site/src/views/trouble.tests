import test_tabs { BrowserTab, css, wait }
import ../helpers {
  choose, first_term, hand_over, lies_in, meet, moves_until, open_game, readings, take_up,
  theorizing_century, valve_century, whole_century_until,
}

with test_tabs

test "a trouble that comes twice to one keeper is told differently the second time" {
  tab = open_game(first_term()[..2])
  expect tab.has_text(css(".telling"), "No rain since Easter.")
  choose(tab, :pumps)
  expect tab.has_text(css(".telling"), "Dry again.")
}

test "a double click gives one order" {
  tab = open_game(first_term()[..2])
  tab.double_click(css("#response-pumps"))
  wait(1s)
  expect tab.texts(css(".year")) == ["1906"]
}

test "the wheel and the switch are one control, which springs back each year" {
  tab = open_game([])
  tab.click(css(".valve"))
  expect tab.is_checked("Turn the valve as well") and tab.count(css(".wheel.turning")) == 1
  choose(tab, :bell)
  expect not tab.is_checked("Turn the valve as well") and tab.count(css(".wheel.turning")) == 0
}

test "each response shows its whole cost, and the customs that it defies" {
  tab = open_game(first_term()[..3])
  expect tab.texts(css("#response-pumps .change")) == ["−3 money", "−1 goodwill"]
  expect tab.texts(css(".defies")) == ["Defies “Never drive the pumps.” (costs 1)"]
  tab.click("Turn the valve as well")
  expect tab.texts(css("#response-pumps .change")) == ["−3 money", "−5 goodwill"]
  expect tab.texts(css("#response-well .change")) == ["−1 water", "−6 goodwill"]
  expect tab.texts(css(".shared .defies")) == ["Defies “Do not touch the valve.” (costs 4)"]
  expect tab.texts(css(".response .defies")) == ["Defies “Never drive the pumps.” (costs 1)"]
  choose(tab, :pumps)
  expect readings(tab) == ["14", "6", "8", "4,900"]
}

test "the warning that money is short allows for the rates" {
  // This leaves 2 money. Relaying costs 4, and the rates will bring in 1.
  spending = [Deed.bell, :engine, :pumps, :pumps, :relay].map(meet)
  tab = open_game(spending + [hand_over(["a", "b", "c"])])
  expect readings(tab)[1] == "2"
  expect tab.texts(css("#response-relay .short")) == ["You’re 1 short. The water pays."]
}

test "a defiance that only two responses share is said on each" {
  tab = open_game(first_term() + [hand_over(["a", "b", "c"])])
  defiance = "Defies “Always clamp the leak.” (costs 1)"
  expect tab.texts(css(".response .defies")) == [defiance, defiance]
  expect tab.count(css(".shared")) == 0
}

test "an order shows what it would forecast, before it's given" {
  tab = open_game([
    take_up(:valve, :rust, 5), take_up(:valve, :brimming, 9), take_up(:bell, :eels, 7),
  ])
  expect tab.texts(css(".forecasts")) == ["Forecasts eels in 1907"]
  tab.click("Turn the valve as well")
  expect tab.texts(css(".shared .forecasts"))
    == ["Forecasts brown water in 1905 and a full tower in 1909"]
  expect tab.texts(css("#response-bell .forecasts")) == ["Forecasts eels in 1907"]
  expect tab.count(css(".forecasts")) == 2
}

test "a trial shows what its staged deed would forecast" {
  tab = open_game([take_up(:valve, :flood, 5)] + first_term()[..1])
  expect tab.count(css(".forecasts")) == 0
  tab.click(css("#custom-valve .test"))
  expect tab.texts(css(".shared .forecasts")) == ["Forecasts the flood in 1907"]
  choose(tab, :lunch)
  expect tab.texts(css(".awaited")) == ["Forecast for 1905 and 1907"]
}

test "the valve forecasts 1999 in 1994, and nothing in 1996" {
  tab = open_game(whole_century_until(:trouble(1994)) + [take_up(:valve, :rust, 5)])
  tab.click("Turn the valve as well")
  expect tab.texts(css(".year, .forecasts")) == ["1994", "Forecasts brown water in 1999"]
  tab.click(css(".response:first-child"))
  tab.click("Turn the valve as well")
  expect tab.texts(css(".year, .forecasts")) == ["1996"]
    and tab.is_checked("Turn the valve as well")
}

fn expect_in_view(tab: BrowserTab) {
  boxes = tab.bounding_boxes(css(".response"))
  expect boxes.size == 3 and boxes.all(box => box.y >= 0.0 and box.y + box.height <= 785.0)

  // The news isn't cut short to make the room.
  (report, news) = (tab.bounding_box(css(".report")), tab.bounding_box(css(".news")))
  expect news.height <= report.height - 20.0
}

test "at 1366 by 800, the responses stay in view with two defiances and three forecasts" {
  held = [take_up(:valve, :rust, 5), take_up(:valve, :brimming, 9), take_up(:pumps, :eels, 7)]
  tab = open_game(held + first_term()[..3])
  tab.resize(1366, 800)
  tab.click("Turn the valve as well")
  expect tab.count(css(".defies")) == 2 and tab.count(css(".forecasts")) == 2
  expect_in_view(tab)
  expect tab.bounding_box(css(".scene")).height > 300.0
}

// These were the most crowded screens of 1,500 centuries.
test "at 1366 by 800, the responses stay in view under the longest news, and a trial" {
  set_time_limit(120s)
  (number, year) = each((596, 1986), (825, 1926), (916, 1934))
  tab = open_game(moves_until(:trouble(year), theorizing_century(number)), number: number)
  tab.resize(1366, 800)
  tab.click("Turn the valve as well")
  tab.click(css(".custom:first-child .test"))
  expect_in_view(tab)
}

test "in a small window, the note lies over no part of the trouble" {
  set_time_limit(120s)
  moves = moves_until(:trouble(1922), valve_century(417, holds_trials: true))
  tab = open_game(moves, number: 417)
  tab.click("Turn the valve as well")
  tab.click(css(".custom:first-child .test"))
  expect tab.texts(css(".year, #response-lunch .short"))
    == ["1922", "You’re 1 short. The water pays."]

  for (width, height) in [(800, 600), (844, 390), (1153, 650), (320, 568)] {
    tab.resize(width, height)
    expect not tab.bounding_box(css(".jottings")).overlaps(tab.bounding_box(css(".trouble")))

    // This fails if anything else is at that point.
    tab.point_at(css("#response-lunch .short"), 5.0, 5.0)
  }
}

// The page's panels lie apart, and all of the trouble is inside its own, which is inside the page.
fn expect_uncovered(tab: BrowserTab) {
  panels = tab.bounding_boxes(css(".office > header, .scene, main .paper"))
  for at, panel in panels { expect panels[..at].all(other => not other.overlaps(panel)) }

  trouble = tab.bounding_box(css(".trouble"))
  parts = tab.bounding_boxes(css(".trouble :is(h2, label, p, button, strong, small, .change)"))
  expect parts.all(part => lies_in(part, trouble))
  expect lies_in(trouble, tab.bounding_box(css(".desk")))
  expect not tab.overflows_horizontally(css("html, .trouble, .response"))
}

test "nothing covers any of a crowded trouble, in any window from 320 wide" {
  set_time_limit(120s)
  (number, year) = each((417, 1922), (596, 1986), (825, 1926), (916, 1934))
  moves = if number == 417 {
    valve_century(number, holds_trials: true)
  } else {
    theorizing_century(number)
  }

  tab = open_game(moves_until(:trouble(year), moves), number: number)
  tab.set_frame_rate(2)
  tab.click("Turn the valve as well")
  tab.click(css(".custom:first-child .test"))

  // These have each side of each width at which the layout changes, and 320 less a scroll bar.
  for width in [305, 320, 480, 768, 769, 800, 900, 1024, 1152, 1153, 1279, 1280, 1366, 1920] {
    for height in [320, 650, 799, 800] {
      tab.resize(width, height)
      expect_uncovered(tab)
    }
  }
}
