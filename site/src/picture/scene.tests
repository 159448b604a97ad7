import test_tabs { css }
import ../century { Move }
import ../helpers { choose, first_term, hand_over, meet, open_game, with_valve }

with test_tabs

test "the cellar is bare until there are customs" {
  tab = open_game([])
  expect tab.count(css(".tag, .candle, .rope, .kneels")) == 0
}

test "a standing custom has a tag and a lit candle, and a dropped one only a stub" {
  tab = open_game(first_term() + [Move.drop(:lunch)])
  counts = [".tag", ".tag.habit", ".tag.ritual", ".candle", ".lit.candle", ".rope", ".kneels"].map(
    selector => tab.count(css(selector))
  )
  expect counts == [4, 1, 1, 5, 4, 1, 1]
}

test "the picture shows the supply, the town, the trouble and the latest sign" {
  tab = open_game(first_term()[..3])
  expect tab.attribute(css("rect.water"), "height") == "30" and tab.count(css(".house")) == 10
  expect tab.count(css(".parched.rusty")) == 1 and tab.count(css(".leak")) == 0
  choose(tab, :ration)
  expect tab.count(css(".parched, .rusty")) == 0 and tab.count(css(".leak")) == 1
}

test "a successor's picture shows last year's sign, though she has no news of it" {
  term = [with_valve(:bell), meet(:lunch), with_valve(:pumps), meet(:ration), meet(:clamp)]
  tab = open_game(term + [hand_over(["a", "b", "c"])])
  expect tab.count(css(".rusty")) == 1 and tab.texts(css(".report h2")) == ["A clean page"]
  expect tab.count(css(".logbook li, .report button")) == 0
  choose(tab, :clamp)
  expect tab.count(css(".rusty")) == 0
}
