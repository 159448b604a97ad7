import test_tabs { BrowserTab, css, open_tab, wait }
import ./editions { Edition }
import ./helpers {
  Stop, first_term, hand_over, open_game, save_of, whole_century, whole_century_until, write_note,
}

with test_tabs

fn speaks_of_theories(tab: BrowserTab) -> Bool {
  ["theor", "forecast", "proved"].any(word => tab.has_text(css("body"), word))
    or tab.count(css(".offer, .notebook, .seal")) > 0
}

test "a century that was begun before theories has none anywhere" {
  set_time_limit(120s)
  edition = Edition.all[each(0..Edition.all.size)]
  is_new = edition == :fourth
  lines: List<Text> = ["Turning the valve brings brown water after 5 years.", "b", "c"]
  tab = open_game(first_term(), edition: edition)
  write_note(tab, lines)
  expect speaks_of_theories(tab) == is_new
  tab.click("Leave the note")
  tab.click("Take the keys")
  tab.click("Turn the valve as well")
  expect tab.count(css(".theory")) == Int(is_new) and tab.is_visible("Put one together") == is_new
  tab.click("How it works")
  expect speaks_of_theories(tab) == is_new

  moves = whole_century(opening: first_term() + [hand_over(lines)])
  tab.store(:local, "century", save_of(moves, edition: edition))
  expect tab.count(css(".ending")) == 1 and speaks_of_theories(tab) == is_new
}

test "a whole century can be played by hand, and every note reaches its keeper" {
  set_time_limit(120s)
  tab = open_game([])
  for keeper in 0..10 {
    for turn in 0..5 {
      if turn == keeper % 5 { tab.click("Turn the valve as well") }
      tab.click(css(".response:nth-child({1 + (keeper + turn) % 3})"))
      wait(600ms)
    }

    lines = [1, 2, 3].map(line => "Line {line} from keeper {keeper}")
    write_note(tab, lines)

    // The last note leads to the ending, which has tests of its own.
    if keeper == 9 { break }
    tab.click("Leave the note")
    tab.click("Take the keys")
    expect tab.texts(css(".letter li")) == lines
  }

  expect tab.is_visible("2000: Your ten years are up") and not tab.is_disabled("Leave the note")
}

test "every screen fits a phone" {
  set_time_limit(120s)
  tab = open_game(whole_century_until(each(:arrival(1900), :trouble(1908), :desk(1910), :ending)))
  tab.resize(360, 740)
  expect not tab.overflows_horizontally(css("html"))
}

test "clicking about at random breaks nothing" {
  set_time_limit(120s)
  open_game(first_term()[..3]).run_random_steps(120)
}

// The markup check can't see these, since their shapes say that they're only presentation.
test "whatever a click on a picture does, the keys can do too" {
  set_time_limit(120s)
  (stop, shape, control, keys): (Stop?, Text, Text, List<Text>) = each(
    (none, ".valve", "[role=switch]", ["space"]),
    (:trouble(1906), ".valve", "[role=switch]", ["space"]),
    (:ending, "#life-2 text", "[role=tree]", ["home", "down", "enter"]),
  )
  tab = if stop is some(reached) { open_game(whole_century_until(reached)) } else { open_tab("/") }
  effects = css(".pitch strong, .wheel.turning, .valve-switch.on, .story h2")
  untouched = tab.texts(effects)
  tab.click(css(shape))
  clicked = tab.texts(effects)
  expect clicked != untouched

  tab.reload()
  for key in keys { tab.press_in(css(control), key) }
  expect tab.texts(effects) == clicked
}
