import test_tabs { css, open_tab }
import ../helpers { choose, first_term, open_game, readings }

with test_tabs

test "an order moves the year, the gauges and their needles, and lasts through a reload" {
  tab = open_tab("/")
  tab.type("Works no.", "2")
  tab.click("Begin the century")
  expect tab.texts(css("dialog .letter li")).last() == "Do not touch the valve."
  tab.click("Take the keys")
  expect readings(tab) == ["11", "10", "10", "4,000"]
  choose(tab, :bell)
  choose(tab, :books)
  tab.reload()
  expect tab.texts(css(".trouble h2")) == ["1904: Drought"]
  expect readings(tab) == ["13", "13", "10", "4,400"]
  expect (tab.attribute(css(".dial:first-child .needle"), "style") else "").contains("36deg")
}

test "the bar fits a phone, with the longest number" {
  tab = open_game(first_term()[..3], number: each(2, 9999))
  tab.resize(390, 800)
  boxes = tab.bounding_boxes(css("header p, header button, header dd"))
  expect boxes.all(box => box.x >= 0.0 and box.x + box.width <= 390.0)
  expect tab.is_visible("Copy link") and not tab.overflows_horizontally(css("html"))
}
