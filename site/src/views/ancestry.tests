import test_tabs { BoundingBox, BrowserTab, css, wait }
import ../century { Move }
import ../editions { Edition }
import ../helpers {
  busy_century, first_term, hand_over, is_in_view, open_game, press_pointer, scrolled,
  steady_century, valve_century, whole_century, works,
}

with test_tabs

test "a custom's pin tells its story, and points to its real cause" {
  tab = open_game(whole_century())
  tab.click(css("#life-4 text"))
  expect tab.texts(css(".story h2, .story p")) == [
    "4. Always ration the town.",
    "In 1907, Albie decided that rationing the town keeps brown water away.",
    "It came of obeying no. 3, “Never drive the pumps.”",
    "Given up in 1921, with 1 confirmed and 2 failed. Handed down by Ezra Tull and Agnes Thorne.",
    "What really brought brown water in 1905 was turning the valve in 1900, and it would have passed anyway.",
    "Rationing the town does nothing to the pipes.",
    "Nothing in it",
  ]
  expect tab.texts(css(".life.traced")) == ["3", "4"]

  // A year is 5.4 wide, from 200. The valve's row is at 84, and rationing's stroke at 445.
  expect tab.attribute(css("#life-4 .span"), "d") == "M237 445H313"
  expect tab.attribute(css("path.really"), "d") == "M200 84L237 445"
  expect tab.attribute(css("path.descent.traced"), "d") == "M227 365Q227 445 237 445"
  expect (tab.attribute(css("path.believed"), "d") else "").ends_with(" 838 65")
  expect tab.count(css("#life-4 .written")) == 2
}

test "a story blames the deed that was piped, though the valve was turned in the same year" {
  tab = open_game(valve_century(134), number: 134)
  expect tab.texts(css(".story h2, .story .truth")) == [
    "25. Always turn the valve.",
    "What really brought the flood in 1991 was scouring the filters in 1986, and it would have passed anyway.",
    "Turning the valve does nothing to the pipes.",
  ]
}

test "a story says how its custom ended, whose place it took, and what it was worth" {
  set_time_limit(120s)
  tab = open_game(steady_century(works, 2, opening: first_term() + [Move.drop(:pumps)]))
  stories: List<(Int, List<Text>)> = [
    (
      1,
      [
        "Still a ritual in 2000, with 43 confirmed and 7 failed.",
        "What really brought eels in 1901 was the siphon.",
      ],
    ),
    (3, ["Struck out in 1910, with 2 confirmed and 0 failed.", "Exactly backward"]),
    (6, ["Forgotten in 1930, with 1 confirmed and 1 failed."]),
    (7, ["It took the place of no. 5, “Always clamp the leak.”", "True, by luck"]),
  ]
  for (number, sentences) in stories {
    tab.click(css("#life-{number} text"))
    for sentence in sentences { expect tab.texts(css(".story p")).has(sentence) }
  }
}

test "the ending credits a keeper's own words only in a century that took them" {
  set_time_limit(120s)
  edition = each(Edition.second, Edition.third)
  note = hand_over(["Don’t  drive the pumps!", "Always ration the town.", "Bye."])
  tab = open_game(whole_century(opening: first_term() + [note]), edition: edition)
  tab.click(css("#life-3 text"))
  expect tab.texts(css(".story h2")) == ["3. Never drive the pumps."]
  expect tab.has_text(css(".story"), "Handed down by Ezra Tull.") == (edition == :third)
  expect tab.count(css("#life-3 .written")) == Int(edition == :third)
}

test "the drawing has every pipe, deed, custom and descent" {
  tab = open_game(whole_century())
  expect tab.texts(css("svg .timing")) == [
    "5 years later", "5 years later", "9 years later", "every 14 years", "7 years later",
    "9 years later", "9 years later",
  ]
  counts =
    [".inlet.dead", "circle.done", "g.life", "path.descent"].map(shape => tab.count(css(shape)))
  expect counts == [8, 51, 19, 13] and tab.attribute(css("circle.done.valve"), "cx") == "200"

  // The knocking comes from the clamp, whose row is at 178.
  expect (tab.attribute(css("#outlet-knocking .wall"), "d") else "").starts_with("M178 178H752V178")
}

test "the family tree chooses a custom too, and the tracing paper can be lifted" {
  tab = open_game(whole_century())
  descendant = css("[role=treeitem]", text: "18. Never clamp the leak. 1993")
  expect tab.attribute(descendant, "aria-level") == "4"
  numbers = tab.texts(css("[role=treeitem]")).map(row => Text(row.cut('.').0))
  expect numbers[..12].join(" ") == "1 2 3 4 6 11 15 17 5 7 12 18"
  tab.click(css("[role=treeitem]", text: "1. Do not touch the valve. 1901"))
  expect tab.texts(css(".verdict")) == ["Half right"] and tab.texts(css(".life.traced")) == ["1"]
  expect tab.attribute(css(".cause"), "cy") == "616"
  tab.type("Tracing paper", "0")
  expect tab.attribute(css(".overlay"), "opacity") == "0"
}

test "on a phone the drawing opens at full size from its corner, and can still be seen whole" {
  set_time_limit(120s)
  (width, height) = each((360, 740), (667, 375))
  tab = open_game(whole_century())
  tab.resize(width, height)
  tab.reload()
  (frame, ground) = (tab.bounding_box(css(".frame")), tab.bounding_box(css(".ground")))
  expect (ground.width - 1000.0).abs() < 2.0 and frame.height < F64(height)
  expect (ground.x - frame.x).abs() < 2.0 and (ground.y - frame.y).abs() < 2.0

  tab.click(css(".frame button:last-child"))
  wait(1s)
  whole = tab.bounding_box(css(".ground"))
  expect whole.width <= frame.width + 1.0 and whole.height <= frame.height + 1.0
}

test "on a wide screen the drawing opens whole" {
  set_time_limit(120s)
  tab = open_game(whole_century())
  tab.resize(1366, 800)
  (frame, ground) = (tab.bounding_box(css(".frame")), tab.bounding_box(css(".ground")))
  expect (ground.width - frame.width).abs() < 1.0 and (ground.height - frame.height).abs() < 1.0
}

const chosen_row = css("[role=treeitem][aria-selected=true]")

fn is_any_row_cut(tab: BrowserTab) -> Bool {
  tab.overflows_horizontally(css("html, [role=tree], [role=tree] :is(div, span, small)"))
}

test "the end of a long ancestry can be read, and says which custom it descends from" {
  set_time_limit(120s)
  (number, generation, row, parent) = each(
    (134, "17", "25. Always turn the valve. 1993 from no. 24", "24. Do not touch the valve. 1989"),
    (703, "24", "35. Always turn the valve. 1999 from no. 32", "32. "),
  )
  tab = open_game(valve_century(number, drops: number == 703), number: number)
  tab.resize(each(1366, 390), 800)
  expect not is_any_row_cut(tab)
  expect tab.texts(chosen_row) == [row] and tab.attribute(chosen_row, "aria-level") == generation

  for key in ["left", "enter"] { tab.press_in(css("[role=tree]"), key) }
  expect tab.texts(chosen_row)[0].starts_with(parent)
}

// The keys go down the whole tree, and choose each row in turn.
test "every custom has a row that can be read whole, and that shows its parent" {
  set_time_limit(120s)
  (number, width) = each((134, 1366), (703, 390), (4, 320), (9999, 1025))
  moves = if number is 134 | 703 {
    valve_century(number, drops: number == 703)
  } else {
    busy_century(number)
  }

  customs = century.replay(number, moves).lore.customs
  tab = open_game(moves, number: number)
  tab.resize(width, 800)
  tab.set_frame_rate(2)
  tab.press_in(css("[role=tree]"), "home")

  // Each row so far, with how far it's indented.
  var above = List<(Size, F64)>()
  for _ in customs {
    tab.press("enter")
    text = tab.texts(chosen_row)[0]
    custom = customs[(text.cut('.').0.to_int() else panic("a row begins with its number")) - 1]
    words = "{custom.id + 1}. {rule(custom.belief)} {1901 + 2 * custom.born}"
    expect not is_any_row_cut(tab) and text.starts_with(words)

    row = tab.bounding_box(chosen_row)
    label = tab.bounding_box(css("[aria-selected=true] .tree-label"))
    expect label.y >= row.y and label.y + label.height <= row.y + row.height

    // A row either names its parent, or is indented under it.
    if text == words {
      expect above.last_where(((_, x)) => x < label.x)?.0 == custom.parent
    } else {
      expect custom.parent.map(parent => "{words} from no. {parent + 1}") == text
    }

    above.push((custom.id, label.x))
    tab.press("down")
  }

  expect above.map(((id, _)) => id).sorted() == customs.map(custom => custom.id)
}

// Pointing at the custom's number brings it into view. Choosing it must move nothing.
fn choose_on_the_drawing(tab: BrowserTab, number: Int) {
  tab.hover(css("#life-{number} text"))
  before = scrolled(tab)
  press_pointer(tab)
  wait(1s)
  expect scrolled(tab) == before
}

test "choosing a custom on a sideways phone's drawing leaves the page where it is" {
  set_time_limit(120s)
  tab = open_game(whole_century())
  tab.resize(844, 390)
  tab.set_frame_rate(2)
  cause = tab.attribute(css("path.really"), "d")
  choose_on_the_drawing(tab, 5)
  expect tab.texts(css(".life.selected")) == ["5"]
  expect tab.attribute(css("path.really"), "d") == "M200 84L248 165" and cause != "M200 84L248 165"
  expect tab.texts(css(".story h2")) == ["5. Always clamp the leak."]
  expect tab.texts(chosen_row) == ["5. Always clamp the leak. 1909"]
}

fn is_inside(row: BoundingBox, tree: BoundingBox) -> Bool {
  row.y > tree.y - 1.0 and row.y + row.height < tree.y + tree.height + 1.0
}

fn is_chosen_row_shown(tab: BrowserTab) -> Bool {
  is_inside(tab.bounding_box(chosen_row), tab.bounding_box(css("[role=tree]")))
}

test "no choice on the drawing moves the page, and the story and the tree follow each one" {
  set_time_limit(120s)
  (width, height) = each((844, 390), (1000, 700), (390, 800), (1366, 800))
  tab = open_game(whole_century())
  tab.resize(width, height)
  tab.set_frame_rate(2)
  tab.reload()
  expect scrolled(tab) == 0.0 and is_chosen_row_shown(tab)

  // A phone's drawing is zoomed out, to reach every number. A branch of the tree is closed.
  if width == 390 { tab.click(css(".frame button:last-child")) }
  for key in ["home", "down", "down", "left"] { tab.press_in(css("[role=tree]"), key) }
  wait(3s)

  for number in 1..=19 {
    choose_on_the_drawing(tab, number)
    heading = tab.texts(css(".story h2"))[0]
    expect heading.starts_with("{number}. ") and tab.texts(css(".life.selected")) == ["{number}"]
    expect tab.texts(chosen_row)[0].starts_with(heading) and is_chosen_row_shown(tab)
  }
}

test "the keys bring their row into view, in the tree and in the window" {
  set_time_limit(120s)
  tab = open_game(valve_century(703, drops: true), number: 703)
  tab.resize(844, 390)
  tab.set_frame_rate(2)
  tab.focus(css("[role=tree]"))
  for key in ["home", "end", "up"] {
    tab.scroll_by(css(".story"), 0.0, -5000.0)
    tab.press(key)
    tab.press("enter")
    expect is_chosen_row_shown(tab) and is_in_view(tab, chosen_row, 390)
  }
}
