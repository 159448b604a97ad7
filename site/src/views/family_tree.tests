import test_tabs { BrowserTab, css }
import ../century
import ../helpers { busy_century, chosen_row, open_game, valve_century }
import ../phrases { rule }

with test_tabs

fn is_any_row_cut(tab: BrowserTab) -> Bool {
  tab.overflows_horizontally(css("html, [role=tree], [role=tree] :is(div, span, small)"))
}

test "the end of a long ancestry can be read, and says which custom it descends from" {
  set_time_limit(120s)
  (number, generation, row, parent) = each(
    (134, "17", "25. Always turn the valve. 1993 from no. 24", "24. Do not touch the valve. 1989"),
    (703, "24", "35. Always turn the valve. 1999 from no. 32", "32. "),
  )
  tab = open_game(valve_century(number, drops: number == 703), number: number)
  tab.resize(each(1366, 390), 800)
  expect not is_any_row_cut(tab)
  expect tab.texts(chosen_row) == [row] and tab.attribute(chosen_row, "aria-level") == generation

  for key in ["left", "enter"] { tab.press_in(css("[role=tree]"), key) }
  expect tab.texts(chosen_row)[0].starts_with(parent)
}

// The keys go down the whole tree, and choose each row in turn.
test "every custom has a row that can be read whole, and that shows its parent" {
  set_time_limit(120s)
  (number, width) = each((134, 1366), (703, 390), (4, 320), (9999, 1025))
  moves = if number is 134 | 703 {
    valve_century(number, drops: number == 703)
  } else {
    busy_century(number)
  }

  customs = century.replay(number, moves).lore.customs
  tab = open_game(moves, number: number)
  tab.resize(width, 800)
  tab.set_frame_rate(2)
  tab.press_in(css("[role=tree]"), "home")

  // Each row so far, with how far it's indented.
  var above = List<(Size, F64)>()
  for _ in customs {
    tab.press("enter")
    text = tab.texts(chosen_row)[0]
    custom = customs[(text.cut('.').0.to_int() else panic("a row begins with its number")) - 1]
    words = "{custom.id + 1}. {rule(custom.belief)} {1901 + 2 * custom.born}"
    expect not is_any_row_cut(tab) and text.starts_with(words)

    row = tab.bounding_box(chosen_row)
    label = tab.bounding_box(css("[aria-selected=true] .tree-label"))
    expect label.y >= row.y and label.y + label.height <= row.y + row.height

    // A row either names its parent, or is indented under it.
    if text == words {
      expect above.last_where(((_, x)) => x < label.x)?.0 == custom.parent
    } else {
      expect custom.parent.map(parent => "{words} from no. {parent + 1}") == text
    }

    above.push((custom.id, label.x))
    tab.press("down")
  }

  expect above.map(((id, _)) => id).sorted() == customs.map(custom => custom.id)
}
