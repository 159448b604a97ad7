// A game on works no. 2 that's been worked out by hand, for the tests to share. There,
//
//     the clamp brings the knocking after 2 turns    the valve brings brown water after 2
//     the books bring the flood after 4              eels come by themselves every 7
//     oatmeal brings the fountain after 3            the pumps bring sweet water after 4
//     the valve brings a full tower after 4
import json
import test_tabs { BrowserTab, css, open_tab, wait }
import ./century { Century, Move }
import ./events { Deed }
import ./notes { Note }
import ./orders { Orders }
import ./session { Save }

pub const works = 2

pub fn meet(response: Deed) -> Move { :meet(Orders { response }) }

pub fn hand_over(lines: List<Text>) -> Move {
  :hand_over(Note.from(lines) else panic("those lines aren't a note"))
}

// The signs that follow are eels, nothing, brown water, nothing and a full tower.
pub fn first_term() -> List<Move> {
  [
    :meet(Orders { response: :bell, turns_valve: true }),
    meet(:lunch),
    meet(:pumps),
    meet(:ration),
    meet(:clamp),
  ]
}

// After the first term, every keeper takes the middle response and leaves the valve alone.
pub fn whole_century() -> List<Move> {
  var moves = first_term(), game = century.replay(works, moves)
  loop {
    move = match game.phase() {
      :trouble(trouble) => meet(trouble.responses()[1])
      :handover =>
        hand_over(["Keeper {game.keeper()} was here.", "Always ration the town.", "Bye."])
      :ended => return moves
    }

    expect game.play(move)
    moves.push(move)
  }
}

// Opens the page on a saved game that has these moves.
pub fn open_game(moves: List<Move>) -> BrowserTab {
  tab = open_tab("/")
  tab.store(:local, "century", json.encode(Save { works, moves }))
  tab.reload()
  if tab.is_visible("Take the keys") { tab.click("Take the keys") }
  tab
}

// The moves that are in the browser's storage.
pub fn saved_moves(tab: BrowserTab) -> List<Move> {
  json.decode<Save>(tab.stored(:local, "century") else panic("nothing is saved")).moves
}

// Meets the year's trouble, and waits until the page will take another order.
pub fn choose(tab: BrowserTab, deed: Deed) {
  tab.click(css("#response-{deed.name}"))
  wait(1s)
}

// The figures for water, money, goodwill and the town.
pub fn readings(tab: BrowserTab) -> List<Text> { tab.texts(css(".gauges dd")) }
