import test_tabs { BrowserTab, css, open_tab, wait }
import ./editions { Edition }
import ./events { Deed }
import ./helpers {
  Stop, choose, first_term, hand_over, meet, open_game, readings, save_of, whole_century,
  whole_century_until, write_note,
}

with test_tabs

test "the first screen notices if the valve is touched" {
  tab = open_tab("/")
  expect tab.is_visible("Nobody knows what the valve does.")
  tab.click(css(".valve"))
  expect tab.is_visible("And you’ve touched it already.")
}

test "the first screen's valve can be touched with the keyboard" {
  tab = open_tab("/")
  tab.press("tab")
  expect not tab.is_focused("Begin the century")
  tab.press(each("space", "enter"))
  expect tab.is_visible("And you’ve touched it already.")
}

test "a century can't begin without a works number" {
  tab = open_tab("/")
  for mistake in ["", "0", "10000", "two"] {
    tab.type("Works no.", mistake)
    expect tab.is_disabled("Begin the century")
  }
}

test "an order moves the year, the gauges and their needles, and lasts through a reload" {
  tab = open_tab("/")
  tab.type("Works no.", "2")
  tab.click("Begin the century")
  expect tab.texts(css("dialog .letter li")).last() == "Do not touch the valve."
  tab.click("Take the keys")
  expect readings(tab) == ["11", "10", "10", "4,000"]
  choose(tab, :bell)
  choose(tab, :books)
  tab.reload()
  expect tab.texts(css(".trouble h2")) == ["1904: Drought"]
  expect readings(tab) == ["13", "13", "10", "4,400"]
  expect (tab.attribute(css(".dial:first-child .needle"), "style") else "").contains("36deg")
}

test "a double click gives one order" {
  tab = open_game(first_term()[..2])
  tab.double_click(css("#response-pumps"))
  wait(1s)
  expect tab.texts(css(".year")) == ["1906"]
}

test "each response shows its whole cost, and the customs that it defies" {
  tab = open_game(first_term()[..3])
  expect tab.texts(css("#response-pumps .change")) == ["−3 money", "−1 goodwill"]
  expect tab.texts(css(".defies")) == ["Defies “Never drive the pumps.” (costs 1)"]
  tab.click("Turn the valve as well")
  expect tab.texts(css("#response-pumps .change")) == ["−3 money", "−5 goodwill"]
  expect tab.texts(css("#response-well .change")) == ["−1 water", "−6 goodwill"]
  expect tab.texts(css(".shared .defies")) == ["Defies “Do not touch the valve.” (costs 4)"]
  expect tab.texts(css(".response .defies")) == ["Defies “Never drive the pumps.” (costs 1)"]
  choose(tab, :pumps)
  expect readings(tab) == ["14", "6", "8", "4,900"]
}

test "the wheel and the switch are one control, which springs back each year" {
  tab = open_game([])
  tab.click(css(".valve"))
  expect tab.is_checked("Turn the valve as well") and tab.count(css(".wheel.turning")) == 1
  choose(tab, :bell)
  expect not tab.is_checked("Turn the valve as well") and tab.count(css(".wheel.turning")) == 0
}

test "the rules open and close" {
  tab = open_game([])
  tab.click("How it works")
  expect tab.has_text(css("dialog"), "1 goodwill for a hunch, 2 for a habit and 4 for a ritual")
  tab.press("escape")
  expect tab.count(css("dialog")) == 0
}

test "the rules give the wordings that this century takes" {
  edition = Edition.all[each(0..Edition.all.size)]
  tab = open_game([], edition: edition)
  tab.click("How it works")
  for wording in [
    "“Never”, “Do not” or “Don’t”",
    "“touch the valve” or “turn the valve”",
    "extra spaces",
  ] {
    expect tab.has_text(css("dialog"), wording) == (edition is :third | :fourth)
  }

  expect tab.has_text(css("dialog"), "the handbook’s own words") == (edition is :first | :second)
}

test "the rules explain theories" {
  tab = open_game([])
  tab.click("How it works")
  for part in [
    "Hold up to 3",
    "you earn 2 goodwill",
    "it costs 2",
    "the whole line",
    "A pipe is proved",
  ] {
    expect tab.has_text(css("dialog"), part)
  }
}

fn speaks_of_theories(tab: BrowserTab) -> Bool {
  ["theor", "forecast", "proved"].any(word => tab.has_text(css("body"), word))
    or tab.count(css(".offer, .notebook, .seal")) > 0
}

test "a century that was begun before theories has none anywhere" {
  set_time_limit(120s)
  edition = Edition.all[each(0..Edition.all.size)]
  is_new = edition == :fourth
  lines: List<Text> = ["Turning the valve brings brown water after 5 years.", "b", "c"]
  tab = open_game(first_term(), edition: edition)
  write_note(tab, lines)
  expect speaks_of_theories(tab) == is_new
  tab.click("Leave the note")
  tab.click("Take the keys")
  tab.click("Turn the valve as well")
  expect tab.count(css(".theory")) == Int(is_new) and tab.is_visible("Put one together") == is_new
  tab.click("How it works")
  expect speaks_of_theories(tab) == is_new

  moves = whole_century(opening: first_term() + [hand_over(lines)])
  tab.store(:local, "century", save_of(moves, edition: edition))
  expect tab.count(css(".ending")) == 1 and speaks_of_theories(tab) == is_new
}

test "the warning that money is short allows for the rates" {
  // This leaves 2 money. Relaying costs 4, and the rates will bring in 1.
  spending = [Deed.bell, :engine, :pumps, :pumps, :relay].map(meet)
  tab = open_game(spending + [hand_over(["a", "b", "c"])])
  expect readings(tab)[1] == "2"
  expect tab.texts(css("#response-relay .short")) == ["You’re 1 short. The water pays."]
}

test "a whole century can be played by hand, and every note reaches its keeper" {
  set_time_limit(120s)
  tab = open_game([])
  for keeper in 0..10 {
    for turn in 0..5 {
      if turn == keeper % 5 { tab.click("Turn the valve as well") }
      tab.click(css(".response:nth-child({1 + (keeper + turn) % 3})"))
      wait(600ms)
    }

    lines = [1, 2, 3].map(line => "Line {line} from keeper {keeper}")
    write_note(tab, lines)

    // The last note leads to the ending, which has tests of its own.
    if keeper == 9 { break }
    tab.click("Leave the note")
    tab.click("Take the keys")
    expect tab.texts(css(".letter li")) == lines
  }

  expect tab.is_visible("2000: Your ten years are up") and not tab.is_disabled("Leave the note")
}

test "every screen fits a phone" {
  set_time_limit(120s)
  tab = open_game(whole_century_until(each(:arrival(1900), :trouble(1908), :desk(1910), :ending)))
  tab.resize(360, 740)
  expect not tab.overflows_horizontally(css("html"))
}

test "clicking about at random breaks nothing" {
  set_time_limit(120s)
  open_game(first_term()[..3]).run_random_steps(120)
}

test "a trouble that comes twice to one keeper is told differently the second time" {
  tab = open_game(first_term()[..2])
  expect tab.has_text(css(".telling"), "No rain since Easter.")
  choose(tab, :pumps)
  expect tab.has_text(css(".telling"), "Dry again.")
}

// The markup check can't see these, since their shapes say that they're only presentation.
test "whatever a click on a picture does, the keys can do too" {
  set_time_limit(120s)
  (stop, shape, control, keys): (Stop?, Text, Text, List<Text>) = each(
    (none, ".valve", "[role=switch]", ["space"]),
    (:trouble(1906), ".valve", "[role=switch]", ["space"]),
    (:ending, "#life-2 text", "[role=tree]", ["home", "down", "enter"]),
  )
  tab = if stop is some(reached) { open_game(whole_century_until(reached)) } else { open_tab("/") }
  effects = css(".pitch strong, .wheel.turning, .valve-switch.on, .story h2")
  untouched = tab.texts(effects)
  tab.click(css(shape))
  clicked = tab.texts(effects)
  expect clicked != untouched

  tab.reload()
  for key in keys { tab.press_in(css(control), key) }
  expect tab.texts(effects) == clicked
}
