import test_tabs { css }
import ../century { Century }
import ../events { Deed, Turn }
import ../helpers { choose, meet, open_game }
import ../plumbing { Plumbing }

with test_tabs

// The troubles and signs of a first term, for a keeper who takes each response in turn.
fn history_at(number: Int) -> List<Turn> {
  var game = Century(number)
  while game.phase() is :trouble(trouble) {
    expect game.play(meet(trouble.responses()[game.turn() % 3]))
  }

  game.lore.turns
}

// Two works that show their first keeper the same troubles and signs, though the deed is piped at
// one and does nothing at the other.
fn lookalikes(deed: Deed) -> (Int, Int) {
  var piped = Map<List<Turn>, Int>(), idle = Map<List<Turn>, Int>()
  for number in 1..=9999 {
    seen = history_at(number)
    edit kind = if Plumbing(number).signs_from(deed).is_empty() { idle } else { piped }
    kind[seen] = number
    if piped.get(seen) is some(one) and idle.get(seen) is some(other) { return (one, other) }
  }

  panic("no two works look alike")
}

fn screens_at(number: Int) -> List<Text> {
  tab = open_game([], number: number)
  var screens = List<Text>()
  for turn in history_at(number) {
    tab.click(css(".valve"))
    screens.push(tab.screen())
    tab.click(css(".valve"))
    choose(tab, turn.deeds[0])
    screens.push(tab.screen())
  }

  tab.close()
  screens
}

// A first term has every trouble, so every deed is on offer in it.
test "nothing on the screen tells a deed that's piped from one that isn't" {
  set_time_limit(120s)
  (piped, idle) = lookalikes(Deed.all[each(0..Deed.all.size)])
  expect screens_at(piped) == screens_at(idle)
}
