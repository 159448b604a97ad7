import test_tabs { css }
import ../helpers { choose, first_term, hand_over, meet, open_game, readings, take_up }

with test_tabs

test "the report has the sign, its cost and the staff's belief" {
  tab = open_game(first_term()[..1])
  expect tab.texts(css(".happening strong")) == ["There were eels in the mains."]
  expect tab.texts(css(".happening .change")) == ["−2 water"] and tab.count(css(".eel")) > 0
  expect tab.texts(css(".gossip"))
    == ["Maud is sure that turning the valve brings eels. New custom: “Do not touch the valve.”"]

  choose(tab, :lunch)
  expect tab.is_visible("The pipes kept their own counsel.") and tab.count(css(".eel")) == 0
}

test "the analyst dates one sign, and won't come again" {
  tab = open_game(first_term()[..3])
  tab.click("Ask the analyst about brown water")
  finding = "Analyst: whatever brought brown water in 1905 was done in 1900."
  expect tab.texts(css(".finding")) == [finding, finding]

  choose(tab, :ration)
  choose(tab, :clamp)
  expect tab.is_visible("The tower filled to the brim.") and tab.count(css(".report button")) == 0
  expect tab.texts(css(".finding")) == [finding]
}

test "the news says how each forecast turned out, in its year alone" {
  held = [take_up(:valve, :rust, 5), take_up(:bell, :rust, 5), take_up(:bell, :eels, 7)]
  tab = open_game(held + first_term()[..2])
  expect tab.count(css(".settlement")) == 0
  choose(tab, :pumps)
  expect readings(tab)[2] == "17"
    and tab.texts(css(".settlement")) == [
      "Forecast came true: “Turning the valve brings brown water after 5 years.” +2 goodwill",
      "Forecast came true: “Ringing the works bell brings brown water after 5 years.” +2 goodwill",
    ]

  choose(tab, :ration)
  expect readings(tab)[2] == "15"
    and tab.texts(css(".settlement")) == [
      "Forecast failed, theory given up: “Ringing the works bell brings eels after 7 years.” −2 goodwill",
    ]

  choose(tab, :clamp)
  expect tab.count(css(".settlement")) == 0 and tab.count(css(".theory")) == 2
}

test "the successor hears of an inherited forecast when it's settled" {
  line = "Clamping the leak brings the knocking after 5 years."
  term = first_term()[..4] + [take_up(:clamp, :knocking, 5), meet(:clamp)]
  tab = open_game(term + [hand_over([line, "b", "c"]), meet(:clamp)])
  choose(tab, :well)
  expect tab.texts(css(".settlement")) == ["Forecast came true: “{line}” +2 goodwill"]
  expect readings(tab)[2] == "12"
}
