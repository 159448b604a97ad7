import test_tabs { css }
import ../helpers { open_game, whole_century }

with test_tabs

test "a custom's pin tells its story, and points to its real cause" {
  tab = open_game(whole_century())
  tab.click(css("#life-4 text"))
  expect tab.texts(css(".story h2, .story p")) == [
    "4. Always ration the town.",
    "In 1907, Albie decided that rationing the town keeps brown water away.",
    "It came of obeying no. 3, “Never drive the pumps.”",
    "Given up in 1921, with 1 confirmed and 2 failed. Handed down by Ezra Tull and Agnes Thorne.",
    "What really brought brown water in 1905 was turning the valve in 1900, and it would have passed anyway.",
    "Rationing the town does nothing to the pipes.",
    "Nothing in it",
  ]
  expect tab.texts(css(".life.traced")) == ["3", "4"]

  // A year is 5.4 wide, from 200. The valve's row is at 84, and rationing's stroke at 445.
  expect tab.attribute(css("#life-4 .span"), "d") == "M237 445H313"
  expect tab.attribute(css("path.really"), "d") == "M200 84L237 445"
  expect tab.attribute(css("path.descent.traced"), "d") == "M227 365Q227 445 237 445"
  expect (tab.attribute(css("path.believed"), "d") else "").ends_with(" 838 65")
  expect tab.count(css("#life-4 .written")) == 2
}

test "the family tree chooses a custom too, and the tracing paper can be lifted" {
  tab = open_game(whole_century())
  descendant = css("[role=treeitem]", text: "18. Never clamp the leak. 1993")
  expect tab.attribute(descendant, "aria-level") == "4"
  numbers = tab.texts(css("[role=treeitem]")).map(row => Text(row.cut('.').0))
  expect numbers[..12].join(" ") == "1 2 3 4 6 11 15 17 5 7 12 18"
  tab.click(css("[role=treeitem]", text: "1. Do not touch the valve. 1901"))
  expect tab.texts(css(".verdict")) == ["Half right"] and tab.texts(css(".life.traced")) == ["1"]
  expect tab.attribute(css(".cause"), "cy") == "616"
  tab.type("Tracing paper", "0")
  expect tab.attribute(css(".overlay"), "opacity") == "0"
}
