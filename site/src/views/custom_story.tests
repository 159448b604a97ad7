import test_tabs { css }
import ../century { Move }
import ../editions { Edition }
import ../helpers {
  first_term, hand_over, open_game, steady_century, valve_century, whole_century, works,
}

with test_tabs

test "a story blames the deed that was piped, though the valve was turned in the same year" {
  tab = open_game(valve_century(134), number: 134)
  expect tab.texts(css(".story h2, .story .truth")) == [
    "25. Always turn the valve.",
    "What really brought the flood in 1991 was scouring the filters in 1986, and it would have passed anyway.",
    "Turning the valve does nothing to the pipes.",
  ]
}

test "a story says how its custom ended, whose place it took, and what it was worth" {
  set_time_limit(120s)
  tab = open_game(steady_century(works, 2, opening: first_term() + [Move.drop(:pumps)]))
  stories: List<(Int, List<Text>)> = [
    (
      1,
      [
        "Still a ritual in 2000, with 43 confirmed and 7 failed.",
        "What really brought eels in 1901 was the siphon.",
      ],
    ),
    (3, ["Struck out in 1910, with 2 confirmed and 0 failed.", "Exactly backward"]),
    (6, ["Forgotten in 1930, with 1 confirmed and 1 failed."]),
    (7, ["It took the place of no. 5, “Always clamp the leak.”", "True, by luck"]),
  ]
  for (number, sentences) in stories {
    tab.click(css("#life-{number} text"))
    for sentence in sentences { expect tab.texts(css(".story p")).has(sentence) }
  }
}

test "the ending credits a keeper's own words only in a century that took them" {
  set_time_limit(120s)
  edition = each(Edition.second, Edition.third)
  note = hand_over(["Don’t  drive the pumps!", "Always ration the town.", "Bye."])
  tab = open_game(whole_century(opening: first_term() + [note]), edition: edition)
  tab.click(css("#life-3 text"))
  expect tab.texts(css(".story h2")) == ["3. Never drive the pumps."]
  expect tab.has_text(css(".story"), "Handed down by Ezra Tull.") == (edition == :third)
  expect tab.count(css("#life-3 .written")) == Int(edition == :third)
}
