// What a keeper orders in one turn, and what that costs before the pipes have their say.
import ./customs { Custom, price_of, was_passed_over }
import ./events { Deed, Trouble, Turn }
import ./gauges { Effect }

pub const trial_fee = 2

// `trial` names the deed whose custom is to be tested.
pub data Orders { response: Deed, turns_valve: Bool = false, trial: Deed? = none }

// What a custom should cost the keeper in a turn. One that blames its deed for a nuisance is defied
// by doing it, and any other by passing it over. There's nothing to pay while it's on trial.
pub spec fn penalty(custom: Custom, turn: Turn) -> Int {
  deed = custom.belief.deed
  is_forbidden = custom.belief.link == :brings and not custom.belief.sign.is_welcome
  is_defied = if is_forbidden { turn.deeds.has(deed) } else { was_passed_over(deed, turn) }
  if is_defied and turn.tested != deed { price_of(custom) } else { 0 }
}

// The turn has all that was ordered or staged for a trial, and no other deed.
pub spec fn is_as_ordered(turn: Turn, given: Orders, handbook: [Custom]) -> Bool {
  on_trial = handbook.first_where(custom => custom.belief.deed == given.trial)
  turn.tested == given.trial and every deed: Deed {
    is_staged = given.trial == deed and on_trial is some(custom) and custom.belief.link == :brings
    turn.deeds.has(deed)
      == (deed == given.response or (deed == :valve and given.turns_valve) or is_staged)
  }
}

// The turn as it stands before any sign has shown. The deeds are in the order that the staff
// suspect them: the valve if it's ordered, the response, and last a deed that's only staged.
pub fn Orders.carried_out(self, trouble: Trouble, handbook: [Custom]) -> Turn {
  claim result.trouble == trouble and is_as_ordered(result, self, handbook)

  var deeds: List<Deed> = [@response]
  if @turns_valve { deeds.insert(0, :valve) }

  // To test whether a deed brings a sign, it's staged. To test whether it keeps one away, it's
  // enough that the keeper is free to leave it out.
  on_trial = handbook.first_where(custom => custom.belief.deed == @trial)
  if on_trial is some(custom) and custom.belief.link == :brings {
    if not deeds.has(custom.belief.deed) { deeds.push(custom.belief.deed) }
  }

  Turn { trouble, deeds, signs: [], tested: @trial }
}

// The customs that a turn offends. Nobody minds if one is broken while it's on trial.
pub fn offended_by(turn: Turn, handbook: [Custom]) -> List<Custom> {
  handbook.filter(custom => custom.belief.is_defied_by(turn) and turn.tested != custom.belief.deed)
}

pub fn Orders.cost(self, trouble: Trouble, handbook: [Custom]) -> Effect {
  claim result.water == @response.water
  claim result.money == @response.money - if @trial is none { 0 } else { 2 }
  claim result.goodwill
    == @response.goodwill - handbook.sum(custom => penalty(custom, @carried_out(trouble, handbook)))

  offended = offended_by(@carried_out(trouble, handbook), handbook)
  @response.effect().plus(Effect {
    money: if @trial is none { 0 } else { -trial_fee },
    goodwill: -offended.sum(custom => custom.stage().price),
  })
}
