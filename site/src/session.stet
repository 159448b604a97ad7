// The game in progress. Only its moves are saved, and all the rest is worked out from them.
import json { Json }
import storage
import ./calendar { first_turn_of }
import ./century { Move }
import ./customs { Custom, Link }
import ./draft
import ./editions { Edition, latest_edition }
import ./events { Deed, Sign }
import ./orders { Orders }

pub const most_works = 9999

pub type WorksNumber = Int where 1 <= it <= most_works, "Choose a number from 1 to 9999."

// There's no works until a game has begun. The first edition's saves didn't name it.
pub data Save { works: WorksNumber? = none, moves: List<Move> = [], edition: Edition = :first }
pub Save is Json

live saved = storage.slot("century", Save {}, on.outside_change: clear_orders())

pub live works = @saved.value.works
pub live game = century.replay(@works else 1, @saved.value.moves, edition: @saved.value.edition)

// These are only intentions, until the keeper meets the year's trouble.
pub var turns_valve = false
pub var trial: Deed? = none

pub live on_trial = @game.lore.handbook().first_where(custom => custom.belief.deed == @trial)

pub live is_valve_turning =
  @turns_valve or (@trial == Deed.valve and @on_trial?.belief.link == Link.brings)

// A keeper is shown the note before their first turn, until they take the keys.
var key_holder: Int? = none

pub live is_arriving =
  @game.turn() == first_turn_of(@game.keeper()) and @key_holder != @game.keeper()

pub fn take_keys() { @key_holder = @game.keeper() }

fn clear_orders() {
  @turns_valve = false
  @trial = none
}

pub fn begin(number: WorksNumber) {
  @saved.set(Save { works: number, edition: latest_edition })
  @key_holder = none
  clear_orders()
  draft.clear()
}

pub fn abandon() { @saved.set(Save {}) }

// Saves a move, unless the rules refuse it or another tab has moved first.
fn play(move: Move) -> Bool {
  var tried = copy @game
  if not tried.play(move) { return false }

  seen = copy @saved.value
  @saved.change(save => {
    if save != seen { return false }
    save.moves.push(move)
    true
  })
}

pub fn toggle_valve() {
  if @game.phase() is :trouble(_) { @turns_valve = not @turns_valve }
}

pub fn toggle_trial(deed: Deed) {
  @trial = if @trial == deed { none } else { deed }
}

pub fn orders_with(response: Deed) -> Orders {
  Orders { response, turns_valve: @turns_valve, trial: @trial }
}

// The pause keeps a double click from answering the next trouble unread.
pub action meet(response: Deed) {
  skip if running

  if play(:meet(orders_with(response))) { clear_orders() }
  await sleep(500ms)
}

pub fn analyze(sign: Sign) { _ = play(:analyze(sign)) }

pub fn hand_over() {
  note = draft.note else return
  if play(:hand_over(note)) { draft.clear() }
}

// The custom may have changed in another tab while the keeper was being asked, and with it its
// price.
pub fn drop(custom: Custom) {
  deed = custom.belief.deed
  if @game.lore.custom_about(deed) != custom { return }
  if play(:drop(deed)) and @trial == deed { @trial = none }
}
