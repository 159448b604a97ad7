import test_tabs { BrowserTab, css }
import ../events { Deed }
import ../helpers { choose, first_term, hand_over, meet, open_game, readings }

with test_tabs

fn draft_lines(tab: BrowserTab) -> List<Text> { [1, 2, 3].map(line => tab.value("Line {line}")) }

test "the successor finds exactly the three lines, and nothing of the logbook" {
  tab = open_game(first_term())
  tab.type("Line 2", "<b>Eels</b> & “worse” 🐟")
  tab.click("Never drive the pumps.")
  tab.click("In 1908 I clamped the leak.")
  expect tab.texts(css(".consequences p")) == ["Preserves 1 custom, for +2 goodwill."]
  tab.click("Leave the note")

  lines: List<Text> = [
    "Never drive the pumps.",
    "<b>Eels</b> & “worse” 🐟",
    "In 1908 I clamped the leak.",
  ]
  expect tab.is_visible("You are Agnes Thorne") and tab.texts(css("dialog .letter li")) == lines
  expect tab.has_text(css("dialog"), "Jethro has retired, and Nell has been taken on.")
  tab.click("Take the keys")
  expect tab.texts(css(".keeper")) == ["Agnes Thorne, keeper 2 of 10"]
  expect tab.texts(css(".letter li")) == lines
    and tab.texts(css("figcaption")) == ["Ezra Tull, 1910"]
  expect tab.count(css(".logbook li")) == 0 and tab.count(css(".gossip")) == 0
  expect draft_lines(tab) == ["", "", ""] and readings(tab)[2] == "15"
}

test "a note can't be left half written, or given a fourth line" {
  tab = open_game(first_term())
  tab.click("The staff mean well.")
  tab.type("Line 2", "   ")
  expect tab.is_disabled("Leave the note") and tab.is_visible("2 lines still to write.")

  tab.click("Never drive the pumps.")
  tab.click("Always clamp the leak.")
  expect not tab.is_disabled("Leave the note") and tab.is_disabled("Always ration the town.")

  tab.click("Never drive the pumps.")
  tab.click("Rub out line 1")
  expect draft_lines(tab) == ["", "", "Always clamp the leak."]
}

test "what's jotted during the term is there at its end, even after a reload" {
  tab = open_game(first_term()[..4])
  tab.type("Line 3", "Watch the tower.")
  tab.reload()
  choose(tab, :clamp)
  expect tab.is_visible("1910: Your ten years are up")
  expect draft_lines(tab) == ["", "", "Watch the tower."]
}

test "the desk warns of a custom that's about to be forgotten" {
  second_term = [Deed.clamp, :well, :relay, :lunch, :ice].map(meet)
  tab = open_game(first_term() + [hand_over(["a", "b", "c"])] + second_term)
  expect tab.texts(css(".consequences p")).last()
    == "Forgotten unless you write it down: “Always clamp the leak.”"
  tab.click("Always clamp the leak.")
  expect not tab.has_text(css(".consequences"), "Forgotten")
}
