import test_tabs { css, open_tab, wait }
import ../century { Move }
import ../helpers {
  choose, first_term, hand_over, meet, open_game, put_together, readings, saved_moves, take_up,
  theory, write_note,
}

with test_tabs

const brown = "Turning the valve brings brown water after 5 years."
const tower = "Turning the valve brings a full tower after 9 years."
const eels = "Ringing the works bell brings eels after 7 years."

test "three theories are put together from parts, and their forecasts outlast a reload" {
  tab = open_game([])
  for wanted in [theory(:valve, :rust, 5), theory(:valve, :brimming, 9), theory(:bell, :eels, 7)] {
    put_together(tab, wanted)
    tab.click("Take it up")
    expect tab.is_disabled("Take it up") and tab.is_visible("You hold this one.")
  }

  put_together(tab, theory(:ice, :flood, 5))
  expect tab.is_disabled("Take it up")
    and tab.is_visible("You can hold only 3. Withdraw one first.")
  expect tab.texts(css(".theory, .awaited")) == [brown, tower, eels]
  expect readings(tab) == ["11", "10", "10", "4,000"]

  tab.click("Turn the valve as well")
  choose(tab, :bell)
  tab.reload()
  expect tab.texts(css(".theory, .awaited"))
    == [brown, "Forecast for 1905", tower, "Forecast for 1909", eels, "Forecast for 1907"]
}

test "a double click withdraws one theory" {
  tab = open_game([take_up(:valve, :rust, 5), take_up(:valve, :brimming, 9)])
  tab.double_click("Withdraw “{brown}”")
  wait(1s)
  expect tab.texts(css(".theory")) == [tower]
}

test "taking up a theory leaves a half-given order as it was" {
  tab = open_game(first_term()[..1])
  tab.click("Turn the valve as well")
  put_together(tab, theory(:valve, :rust, 5))
  tab.click("Take it up")
  expect tab.is_checked("Turn the valve as well")
}

test "two tabs hold the same theories, and can't take up a fourth between them" {
  held = [take_up(:valve, :rust, 5), take_up(:valve, :brimming, 9)]
  first = open_game(held + first_term()[..1])
  second = open_tab("/")
  put_together(first, theory(:bell, :eels, 7))
  put_together(second, theory(:ice, :flood, 5))
  first.click("Take it up")
  expect second.is_disabled("Take it up") and second.texts(css(".theory")) == [brown, tower, eels]
  second.click("Withdraw “{brown}”")
  expect first.texts(css(".theory")) == [tower, eels] and saved_moves(first).size == 5
}

test "the successor sees an inherited theory just as if it had no past" {
  note = [hand_over(["clamping the leak  brings the knocking after 5 years!", "b", "c"])]
  var screens = List<Text>()
  pasts: List<List<Move>> = [[], [take_up(:clamp, :knocking, 5)]]
  for taken in pasts {
    tab = open_game(first_term()[..4] + taken + [meet(:clamp)] + note)
    expect tab.texts(css(".theory, .awaited"))
      == ["Clamping the leak brings the knocking after 5 years."]
    arrival = tab.screen()
    choose(tab, :clamp)
    expect tab.texts(css(".awaited")) == ["Forecast for 1915"]
    screens.push(arrival + tab.screen())
    tab.close()
  }

  expect screens[0] == screens[1]
}

test "the parts that one keeper picked aren't left for the next" {
  tab = open_game(first_term())
  put_together(tab, theory(:clamp, :flood, 9))
  write_note(tab, ["Nothing", "Nothing", "Nothing"])
  tab.click("Leave the note")
  tab.click("Take the keys")
  tab.click("Put one together")
  expect [tab.value("Deed"), tab.value("Sign"), tab.value("Delay")] == ["valve", "knocking", "2"]
}
