// The game in progress. Only its moves are saved, and all the rest is worked out from them.
import json { Json }
import storage
import ./century { Move }
import ./events { Deed, Sign }
import ./orders { Orders }

pub const most_works = 9999

pub type WorksNumber = Int where 1 <= it <= most_works, "Choose a number from 1 to 9999."

// There's no works until a game has begun.
pub data Save { works: WorksNumber? = none, moves: List<Move> = [] }
pub Save is Json

live saved = storage.slot("century", Save {}, on.outside_change: clear_orders())

pub live works = @saved.value.works
pub live game = century.replay(@works else 1, @saved.value.moves)

// This is only an intention, until the keeper meets the year's trouble.
pub var turns_valve = false

fn clear_orders() { @turns_valve = false }

pub fn begin(number: WorksNumber) { @saved.set(Save { works: number }) }

// Saves a move, unless the rules refuse it or another tab has moved first.
fn play(move: Move) -> Bool {
  var tried = copy @game
  if not tried.play(move) { return false }

  seen = copy @saved.value
  @saved.change(save => {
    if save != seen { return false }
    save.moves.push(move)
    true
  })
}

pub fn toggle_valve() {
  if @game.phase() is :trouble(_) { @turns_valve = not @turns_valve }
}

pub fn orders_with(response: Deed) -> Orders { Orders { response, turns_valve: @turns_valve } }

// The pause keeps a double click from answering the next trouble unread.
pub action meet(response: Deed) {
  skip if running

  if play(:meet(orders_with(response))) { clear_orders() }
  await sleep(500ms)
}

pub fn analyze(sign: Sign) { _ = play(:analyze(sign)) }
