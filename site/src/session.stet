// The game in progress. Only its moves are saved, and all the rest is worked out from them.
import json { Json }
import storage
import ./calendar { first_turn_of }
import ./century { Move }
import ./draft
import ./events { Deed, Sign }
import ./orders { Orders }

pub const most_works = 9999

pub type WorksNumber = Int where 1 <= it <= most_works, "Choose a number from 1 to 9999."

// There's no works until a game has begun.
pub data Save { works: WorksNumber? = none, moves: List<Move> = [] }
pub Save is Json

live saved = storage.slot("century", Save {}, on.outside_change: clear_orders())

pub live works = @saved.value.works
pub live game = century.replay(@works else 1, @saved.value.moves)

// This is only an intention, until the keeper meets the year's trouble.
pub var turns_valve = false

// A keeper is shown the note before their first turn, until they take the keys.
var key_holder: Int? = none

pub live is_arriving =
  @game.turn() == first_turn_of(@game.keeper()) and @key_holder != @game.keeper()

pub fn take_keys() { @key_holder = @game.keeper() }

fn clear_orders() { @turns_valve = false }

pub fn begin(number: WorksNumber) {
  @saved.set(Save { works: number })
  @key_holder = none
  clear_orders()
  draft.clear()
}

// Saves a move, unless the rules refuse it or another tab has moved first.
fn play(move: Move) -> Bool {
  var tried = copy @game
  if not tried.play(move) { return false }

  seen = copy @saved.value
  @saved.change(save => {
    if save != seen { return false }
    save.moves.push(move)
    true
  })
}

pub fn toggle_valve() {
  if @game.phase() is :trouble(_) { @turns_valve = not @turns_valve }
}

pub fn orders_with(response: Deed) -> Orders { Orders { response, turns_valve: @turns_valve } }

// The pause keeps a double click from answering the next trouble unread.
pub action meet(response: Deed) {
  skip if running

  if play(:meet(orders_with(response))) { clear_orders() }
  await sleep(500ms)
}

pub fn analyze(sign: Sign) { _ = play(:analyze(sign)) }

pub fn hand_over() {
  note = draft.note else return
  if play(:hand_over(note)) { draft.clear() }
}
