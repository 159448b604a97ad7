import test_tabs { css }
import ../helpers {
  moves_until, open_game, readings, steady_century, take_up, whole_century, whole_century_until,
  with_valve, write_note,
}
import ../notes

with test_tabs

test "the last note ends the century, and the ending tells what the valve did" {
  tab = open_game(whole_century_until(:desk(2000)))
  write_note(tab, ["Last words 1", "Last words 2", "Last words 3"])
  tab.click("Leave the note")
  expect tab.texts(css("h1"))
    == ["The valve brings brown water after 5 years and a full tower after 9 years."]
  expect tab.texts(css(".summary")) == [
    "In a hundred years, it was turned once. The staff invented 19 customs, and held to 6 at the end. You leave a backwater of 4,150 people. The keepers proved none of the six pipes.",
  ]
  expect tab.count(css(".letter")) == 11 and tab.texts(css(".letter li")).last() == "Last words 3"
  expect tab.texts(css("figcaption")).last() == "Robin Ash, 2000"
}

test "a valve that does nothing and was never touched is said to be so" {
  tab = open_game(moves_until(:desk(2000), steady_century(36, 1)), number: 36)
  expect tab.has_text(css(".handover"), "Leave three lines for whoever comes next.")
  write_note(tab, ["a", "b", "c"])
  tab.click("Leave the note")
  expect tab.texts(css("h1")) == ["The valve is not connected to anything."]
  expect tab.texts(css(".summary"))[0].starts_with(
    "In a hundred years, nobody touched it. The staff invented 16 customs, and held to 2 at the end. You leave a spa city of 20,100 people."
  )
}

test "a town that has dwindled is left as a ghost town" {
  expect open_game(steady_century(15, 3), number: 15).has_text(
    css(".summary"),
    "invented 19 customs, and held to 3 at the end. You leave a ghost town of 700 people.",
  )
}

test "the ending has every note, in the order that they were left" {
  lines = open_game(whole_century()).texts(css(".letter li"))
  expect lines.size == 33 and lines[..3] == notes.founders_note().lines
  for keeper in 0..10 {
    left: List<Text> = ["Keeper {keeper} was here.", "Always ration the town.", "Bye."]
    expect lines[3 * keeper + 3..3 * keeper + 6] == left
  }
}

test "the table has each law beside what the staff made of it" {
  tab = open_game(whole_century())
  cells = tab.texts(css(".laws tbody td, .laws tbody th"))
  expect cells.size == 35
  expect cells[5..10]
    == ["Brown water", "Turning the valve", "5 years later", "1", "Driving the pumps"]
  expect cells[10..15] == ["The flood", "Opening the books", "9 years later", "0", "Nothing"]
  expect cells[15..20] == [
    "Eels",
    "A forgotten siphon",
    "Every 14 years",
    "8",
    "Turning the valve, ringing the works bell and running the great engine",
  ]
}

test "the same works can be kept again from the start" {
  tab = open_game(whole_century())
  tab.click("Keep these again, knowing what you know")
  tab.click("Erase it and begin again")
  tab.click("Take the keys")
  expect tab.texts(css(".trouble h2")) == ["1900: A quiet year"]
  expect readings(tab) == ["11", "10", "10", "4,000"]
}

test "another works can be chosen" {
  tab = open_game(whole_century())
  tab.click("Keep another works")
  tab.click("Erase it")
  tab.reload()
  expect tab.is_visible("Begin the century")
}

test "the summary counts every turn of the valve" {
  var moves = whole_century()
  moves[whole_century_until(:trouble(1996)).size] = with_valve(:bell)
  expect open_game(moves).has_text(css(".summary"), "it was turned twice")
}

test "the ending judges each theory that made a forecast, and marks the pipes that were proved" {
  held = [take_up(:valve, :rust, 5), take_up(:bell, :rust, 5), take_up(:valve, :brimming, 7)]
  tab = open_game(held + whole_century())
  expect tab.texts(css(".theories tbody td, .theories tbody th"))
      .chunks(5)
      .map(row => row.join(" | "))
    == [
      "Turning the valve brings brown water after 5 years. | Ezra Tull | 1 | 0 | Right",
      "Ringing the works bell brings brown water after 5 years. | Ezra Tull | 1 | 0 | Wrong",
      "Turning the valve brings a full tower after 7 years. | Ezra Tull | 0 | 1 | Right but for the delay",
    ]
  expect tab.has_text(css(".summary"), "The keepers proved 1 of the six pipes.")
  expect tab.count(css(".seal")) == 1 and tab.count(css("#outlet-rust .seal")) == 1
  expect tab.is_visible("A pipe proved")
}

test "a theory that never made a forecast isn't listed" {
  tab = open_game([take_up(:books, :flood, 9)] + whole_century())
  expect tab.is_visible("No keeper ever made a forecast.") and tab.count(css(".seal")) == 0
}
