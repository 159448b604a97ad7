// The order that the keeper has half given. It's only an intention until they meet the year's
// trouble, so it's this tab's alone, and is never saved.
import ./century { Century }
import ./customs { Custom, Link }
import ./events { Deed }
import ./orders { Orders }

pub var turns_valve = false
pub var trial: Deed? = none

pub fn on_trial(game: Century) -> Custom? { game.lore.custom_about(try @trial) }

// A trial may turn the valve too.
pub fn is_valve_turning(game: Century) -> Bool {
  @turns_valve or (@trial == Deed.valve and on_trial(game)?.belief.link == Link.brings)
}

pub fn orders_with(response: Deed) -> Orders {
  Orders { response, turns_valve: @turns_valve, trial: @trial }
}

pub fn toggle_valve(game: Century) {
  if game.phase() is :trouble(_) { @turns_valve = not @turns_valve }
}

pub fn toggle_trial(deed: Deed) {
  @trial = if @trial == deed { none } else { deed }
}

pub fn call_off_trial(deed: Deed) {
  if @trial == deed { @trial = none }
}

pub fn clear() {
  @turns_valve = false
  @trial = none
}
