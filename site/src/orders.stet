// What a keeper orders in one turn, and what that costs before the pipes have their say.
import ./customs { Custom }
import ./events { Deed, Trouble, Turn }
import ./gauges { Effect }

pub const trial_fee = 2

// `trial` names the deed whose custom is to be tested.
pub data Orders { response: Deed, turns_valve: Bool = false, trial: Deed? = none }

// The turn as it stands before any sign has shown. The deeds are in the order that the staff
// suspect them, so the valve comes first.
pub fn Orders.carried_out(self, trouble: Trouble, handbook: [Custom]) -> Turn {
  var deeds: List<Deed> = [@response]
  if @turns_valve { deeds.insert(0, :valve) }

  // To test whether a deed brings a sign, it's staged. To test whether it keeps one away, it's
  // enough that the keeper is free to leave it out.
  on_trial = handbook.first_where(custom => custom.belief.deed == @trial)
  if on_trial is some(custom) and custom.belief.link == :brings {
    if not deeds.has(custom.belief.deed) { deeds.push(custom.belief.deed) }
  }

  Turn { trouble, deeds, signs: [], tested: @trial }
}

// The customs that a turn offends. Nobody minds if one is broken while it's on trial.
pub fn offended_by(turn: Turn, handbook: [Custom]) -> List<Custom> {
  handbook.filter(custom => custom.belief.is_defied_by(turn) and turn.tested != custom.belief.deed)
}

pub fn Orders.cost(self, trouble: Trouble, handbook: [Custom]) -> Effect {
  offended = offended_by(@carried_out(trouble, handbook), handbook)
  @response.effect().plus(Effect {
    money: if @trial is none { 0 } else { -trial_fee },
    goodwill: -offended.sum(custom => custom.stage().price),
  })
}
