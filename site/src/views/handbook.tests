import test_tabs { BrowserTab, css }
import ../helpers { choose, first_term, hand_over, meet, open_game, readings }

with test_tabs

fn drop(tab: BrowserTab, deed: Str) {
  tab.click(css("#custom-{deed} .drop"))
  tab.click("Strike it out")
}

test "each custom shows its count, and the confidence that follows from it" {
  tab = open_game(first_term()[..4])
  expect tab.texts(css(".custom h3")) == [
    "Do not touch the valve.",
    "Always serve a long lunch.",
    "Never drive the pumps.",
    "Always ration the town.",
  ]
  expect tab.texts(css(".stage")) == ["ritual 80%", "hunch 50%", "habit 66%", "hunch 50%"]
  expect tab.texts(css(".count")) == [4, 1, 2, 1].map(count => "{count} confirmed, 0 failed")
  expect (tab.attribute(css("#custom-pumps .bar div"), "style") else "").contains("66%")
  expect tab.texts(css(".ceremony")) == ["Nobody may point at it, or say its name below stairs."]
}

test "a later keeper isn't told where a custom came from" {
  reason = css("#custom-pumps .reason")
  tab = open_game(first_term())
  expect tab.texts(reason) == ["Driving the pumps brings brown water, as Maud saw in 1905."]
  tab.close()
  expect open_game(first_term() + [hand_over(["a", "b", "c"])]).texts(reason)
    == ["Driving the pumps brings brown water, they say."]
}

test "a trial of the valve turns it for a fee, offends nobody, and is chalked up" {
  tab = open_game(first_term()[..3])
  tab.click(css("#custom-valve .test"))
  expect tab.has_text(css(".trial"), "You will turn the valve on purpose")
  expect tab.texts(css("#response-ration .change")) == ["−3 water", "−1 money"]
  expect tab.count(css(".wheel.turning")) == 1
  choose(tab, :ration)
  expect readings(tab) == ["11", "8", "13", "4,750"] and tab.count(css(".trial")) == 0
  expect tab.texts(css("#custom-valve .count")) == ["3 confirmed, 1 failed"]
}

test "a custom that passes its trial is in the news, and is the surer for it" {
  tab = open_game(first_term() + [hand_over(["a", "b", "c"]), meet(:clamp), meet(:well)])
  tab.click(css("#custom-valve .test"))
  choose(tab, :relay)
  expect tab.texts(css(".gossip")).has("Passed its trial: “Do not touch the valve.”")
  expect tab.texts(css("#custom-valve :is(.stage, .count)"))
    == ["ritual 88%", "8 confirmed, 0 failed"]
}

test "a trial of a custom that keeps a sign away lets the keeper do without its deed" {
  tab = open_game(first_term()[..2])
  tab.click(css("#custom-lunch .test"))
  expect tab.texts(css(".trial")) == [
    "On trial: “Always serve a long lunch.” You may do without it this year, and the staff will watch for eels.",
  ]
}

test "Preserve writes the rule on a blank line, and rubs it out again" {
  tab = open_game(first_term())
  tab.type("Line 1", "never drive the pumps")
  expect tab.attribute(css("#custom-pumps .preserve"), "aria-pressed") == "true"
  tab.click(css("#custom-lunch .preserve"))
  tab.click(css("#custom-pumps .preserve"))
  expect tab.value("Line 1") == "" and tab.value("Line 2") == "Always serve a long lunch."
}

test "dropping a custom asks first, costs goodwill, and calls off its trial" {
  tab = open_game(first_term()[..4])
  tab.click(css("#custom-pumps .test"))
  tab.click(css("#custom-pumps .drop"))
  tab.click("Cancel")
  expect readings(tab)[2] == "13" and tab.count(css(".trial")) == 1

  drop(tab, "pumps")
  expect readings(tab)[2] == "11" and tab.count(css("#custom-pumps, .trial")) == 0
  choose(tab, :clamp)
  expect tab.texts(css(".year")) == ["1910"]
}

test "a keeper who's short of goodwill is warned that the water pays, and can't drop a custom" {
  tab = open_game(first_term() + [hand_over(["a", "b", "c"])])
  for deed in ["pumps", "lunch", "ration"] { drop(tab, deed) }
  tab.click("Turn the valve as well")
  choose(tab, :relay)
  tab.click("Turn the valve as well")
  expect readings(tab)[2] == "4" and tab.texts(css(".short")).is_empty()
  drop(tab, "clamp")
  expect tab.texts(css("#response-well .short")) == ["You’re 2 short. The water pays."]
  drop(tab, "valve")
  choose(tab, :pumps)
  expect readings(tab)[2] == "0" and tab.is_disabled(css("#custom-valve .drop"))
}
