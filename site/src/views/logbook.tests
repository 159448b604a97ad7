import test_tabs { BrowserTab, css }
import ../helpers { first_term, open_game, saved_moves, take_up }

with test_tabs

test "the logbook has each deed and sign in its own year, newest first" {
  expect open_game(first_term()[..3]).texts(css(".logbook li")) == [
    "1905 Brown water Turning the valve, 5 years Ringing the works bell, 5 years",
    "1904 I drove the pumps.",
    "1902 I served a long lunch.",
    "1901 Eels",
    "1900 I turned the valve and rang the works bell.",
  ]
}

fn offers(tab: BrowserTab) -> List<Text> { tab.texts(css(".logbook .sign span, .offer")) }

test "each sign offers the theories that would explain it, and fewer once it has been examined" {
  tab = open_game(first_term())
  tower: List<Text> = [
    "A full tower",
    "Turning the valve, 9 years",
    "Ringing the works bell, 9 years",
  ]
  earlier: List<Text> = [
    "Brown water",
    "Turning the valve, 5 years",
    "Ringing the works bell, 5 years",
    "Eels",
  ]
  expect offers(tab) == tower + ["The long lunch, 7 years", "Driving the pumps, 5 years"] + earlier
  tab.click("Ask the analyst about a full tower")
  expect offers(tab) == tower + earlier
}

test "an offer is taken up with a click, while there's room" {
  tab = open_game(first_term())
  tab.click("The long lunch, 7 years")
  expect saved_moves(tab).last() == take_up(:lunch, :brimming, 7)
  expect tab.texts(css(".offer.held")) == ["The long lunch, 7 years"]
  expect tab.count(css(".offer:disabled")) == 1

  tab.click("Turning the valve, 5 years")
  tab.click("Turning the valve, 9 years")
  expect tab.count(css(".theory")) == 3 and tab.count(css(".offer:disabled")) == 6
}

test "at 1366 by 800, a fresh sign's offers are in view, and so are the responses" {
  tab = open_game(first_term()[..3])
  tab.resize(1366, 800)
  expect tab.texts(css(".logbook li b")) == ["1905", "1904", "1902", "1901", "1900"]
  boxes = tab.bounding_boxes(css(".offer, .response"))
  expect boxes.size == 5 and boxes.all(box => box.y >= 0.0 and box.y + box.height <= 800.0)
}
