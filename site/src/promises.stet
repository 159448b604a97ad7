// All that each move promises: when it's accepted, and then what it does. `Century.play` is proved
// to keep these. What holds for every move is claimed of `Century` itself.
part of century

// No keeper is ever stuck, and any standing custom can be tried. What's recorded is what they
// ordered, the staff watch it, and it's paid for. Only this move adds a turn or a custom, or makes
// or settles a forecast.
spec fn promise_of_meet(given: Orders, before: Century, after: Century, is_accepted: Bool) -> Bool {
  is_allowed = before.phase() is :trouble(trouble)
    and given.response.trouble == trouble
    and (given.trial is none or is_customary(given.trial, before.lore.customs))
  if not is_accepted { return not is_allowed }

  at = before.turn()
  turn = after.lore.turns[at]
  winnings = before.stakes.forecasts.sum(forecast => payout(forecast, turn, at))
  is_allowed
    and after.turn() == at + 1
    and turn.trouble == before.troubles[at]
    and is_as_ordered(turn, given, before.lore.handbook())
    and has_watched(before.lore, after.lore, turn)
    and has_followed(before.stakes, after.stakes, turn, at)
    and is_charged(
      before.gauges,
      after.gauges,
      given.response,
      turn,
      before.lore.handbook(),
      winnings,
    )
    and after.notes == before.notes
    and after.samples == before.samples
}

// A standing custom is struck out for its price, if the keeper can pay that. No other one changes.
spec fn promise_of_drop(deed: Deed, before: Century, after: Century, is_accepted: Bool) -> Bool {
  struck = before.lore.custom_about(deed) else return not is_accepted
  goodwill = before.gauges.goodwill - price_of(struck)
  is_allowed = before.phase() != :ended and goodwill >= 0
  if not is_accepted { return not is_allowed }

  is_allowed
    and is_customary(deed, before.lore.customs)
    and after.gauges == Gauges { ..before.gauges, goodwill }
    and after.lore.customs == before.lore.customs.map(custom => {
      is_struck = custom.fate == :standing and custom.belief.deed == deed
      if is_struck { Custom { ..custom, fate: :dropped } } else { custom }
    })
    and after.turn() == before.turn()
    and after == Century { ..before, gauges: after.gauges, lore: after.lore }
}

// The analyst takes any sign of the keeper's own latest turn, if she's had none from them yet.
// She's free, and her sample is the sign that she was asked about.
spec fn promise_of_analyze(sign: Sign, before: Century, after: Century, is_accepted: Bool) -> Bool {
  latest = before.turn() - 1
  is_allowed = latest >= 5 * before.keeper()
    and before.lore.turns[latest].signs.has(sign)
    and every sample in before.samples { sample.turn / 5 != before.keeper() }
  if not is_accepted { return not is_allowed }

  is_allowed
    and after.samples == before.samples + [Sample { sign, turn: latest }]
    and after == Century { ..before, samples: after.samples }
}

// The successor gets the very note. It earns 2 goodwill for each standing custom that it states,
// and keeps those from being forgotten. She holds the theories that it states, whatever its writer
// held.
spec fn promise_of_hand_over(
  note: Note,
  before: Century,
  after: Century,
  is_accepted: Bool,
) -> Bool {
  is_allowed = before.phase() == :handover
  if not is_accepted { return not is_allowed }

  edition = before.lore.edition
  thanks = 2 * before.lore.handbook().count(custom => is_stated(custom, note.lines, edition))
  is_allowed
    and after.notes == before.notes + [note]
    and after.inherited_note() == note
    and after.gauges
      == Gauges { ..before.gauges, goodwill: min(20, before.gauges.goodwill + thanks) }
    and after.lore.customs == before.lore.customs.map(custom => {
      after_handover(custom, is_stated(custom, note.lines, edition), after.keeper())
    })
    and (every theory: Theory {
      after.stakes.held.has(theory)
        == (edition == :fourth and any line in note.lines { notes.theory_in(line) == theory })
    })
    and only_lapses(before.stakes, after.stakes)
    and after.turn() == before.turn()
    and after.samples == before.samples
}

// A keeper may take up any other theory while there's room. It's free, and the staff take no
// notice.
spec fn promise_of_take_up(
  theory: Theory,
  before: Century,
  after: Century,
  is_accepted: Bool,
) -> Bool {
  is_allowed = before.lore.edition == :fourth
    and before.phase() != :ended
    and before.stakes.held.size < 3
    and not before.stakes.held.has(theory)
  if not is_accepted { return not is_allowed }

  is_allowed
    and after.stakes.held == before.stakes.held + [theory]
    and only_lapses(before.stakes, after.stakes)
    and after == Century { ..before, stakes: after.stakes }
}

// Withdrawing a theory is free and unnoticed too, but its open forecasts lapse.
spec fn promise_of_withdraw(
  theory: Theory,
  before: Century,
  after: Century,
  is_accepted: Bool,
) -> Bool {
  is_allowed = before.phase() != :ended and before.stakes.held.has(theory)
  if not is_accepted { return not is_allowed }

  is_allowed
    and after.stakes.held == before.stakes.held.filter(other => other != theory)
    and only_lapses(before.stakes, after.stakes)
    and after == Century { ..before, stakes: after.stakes }
}

// A turn costs its response, any trial's fee and each custom that it defies, and brings the
// springs, the rates, whatever its signs do and what its forecasts win or lose.
spec fn is_charged(
  before: Gauges,
  after: Gauges,
  response: Deed,
  turn: Turn,
  handbook: [Custom],
  winnings: Int,
) -> Bool {
  fee = if turn.tested is none { 0 } else { 2 }
  defiance = handbook.sum(custom => penalty(custom, turn))
  is_settled(
    before,
    after,
    response.water + turn.signs.sum(sign => sign.water) + 2 - before.people / 5000,
    response.money + turn.signs.sum(sign => sign.money) + 1 - fee,
    response.goodwill + turn.signs.sum(sign => sign.goodwill) - defiance + winnings,
  )
}

spec fn is_customary(deed: Deed?, customs: [Custom]) -> Bool {
  any custom in customs { custom.fate == :standing and custom.belief.deed == deed }
}

// Some line of a note states the custom's rule.
spec fn is_stated(custom: Custom, lines: [Text], edition: Edition) -> Bool {
  lines.any(line => notes.states(line, custom.belief, edition))
}
