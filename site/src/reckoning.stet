// The ending's comparison of what the staff and the keepers believed with what the pipes really
// did.
import ./calendar { keeper_at }
import ./century { Dig }
import ./customs { Belief, Custom }
import ./events { Deed, Sign }
import ./plumbing { Plumbing }
import ./theories { Theory }

pub table Verdict | label: Str {
  lucky           | "True, by luck"
  wise            | "Wise, for the wrong reason"
  half_right      | "Half right"
  idle            | "Nothing in it"
  backward        | "Exactly backward"
}

pub fn verdict(belief: Belief, plumbing: Plumbing) -> Verdict {
  signs = plumbing.signs_from(belief.deed)
  if signs.is_empty() { return :idle }
  if belief.link == :brings and signs.has(belief.sign) { return :lucky }

  // A taboo is good advice if its deed does harm, and a rite if its deed does good.
  helpful = signs.count(sign => sign.is_welcome != belief.is_taboo())
  if helpful == signs.size { :wise } else if helpful == 0 { :backward } else { :half_right }
}

// The turn in which the sign behind a custom showed. A ward began in the turn after that.
pub fn turn_of_sign(custom: Custom) -> Int {
  if custom.belief.link == :brings { custom.born } else { custom.born - 1 }
}

pub data Cause { deed: Deed, turn: Int }

// What really brought the sign behind a custom, or none if that was the siphon.
pub fn true_cause(dig: Dig, id: Size) -> Cause? {
  require id < dig.lore.customs.size

  // The deed that the ending blames was really done, and well before the one that the staff blamed.
  claim if result is some(cause) {
    0 <= cause.turn < dig.lore.customs[id].born - 1
      and dig.lore.turns[cause.turn].deeds.has(cause.deed)
  }

  claim (result is none) == (dig.plumbing.law(dig.lore.customs[id].belief.sign) is :siphon(_))

  custom = dig.lore.customs[id]
  :pipe(deed, delay) = dig.plumbing.law(custom.belief.sign) else return none
  Cause { deed, turn: turn_of_sign(custom) - delay }
}

// A custom's id, and then those of its parent, its grandparent and so on.
pub fn lineage(customs: [Custom], id: Size) -> List<Size> {
  var ids: List<Size> = [id], next = customs[id].parent
  while next is some(parent) {
    ids.push(parent)
    next = customs[parent].parent
  }

  ids
}

// The keepers who found this custom's rule in their note, while it stood.
pub fn heirs(dig: Dig, custom: Custom) -> List<Int> {
  dig.lore.bequests.filter(bequest => bequest.custom == custom.id).map(bequest => bequest.heir)
}

// The custom that the ending opens on: the one with the longest ancestry, and then the surest.
pub fn most_notable(customs: [Custom]) -> Size? {
  customs.max_by(custom => (lineage(customs, custom.id).size, custom.confirmations))?.id
}

pub table Truth | label: Str {
  right         | "Right"
  mistimed      | "Right but for the delay"
  wrong         | "Wrong"
}

pub fn truth_of(theory: Theory, plumbing: Plumbing) -> Truth {
  match plumbing.law(theory.sign) {
    :pipe(cause, delay) if cause == theory.deed => if delay == theory.delay {
      :right
    } else {
      :mistimed
    }
    else => :wrong
  }
}

// How a theory did over the whole century. `keeper` is the first who forecast by it.
pub data Record { theory: Theory, keeper: Int, came_true: Int, failed: Int }

// One for each theory that ever made a forecast, in the order that they first did.
pub fn records(dig: Dig) -> List<Record> {
  var found = List<Record>()
  for first in dig.forecasts {
    if found.any(record => record.theory == first.theory) { continue }
    own = dig.forecasts.filter(forecast => forecast.theory == first.theory)
    found.push(Record {
      theory: first.theory,
      keeper: keeper_at(first.made),
      came_true: own.count(forecast => forecast.outcome == :came_true),
      failed: own.count(forecast => forecast.outcome == :failed),
    })
  }

  found
}

// Whether the sign's pipe had its right theory, and a forecast by that came true.
pub fn is_proved(dig: Dig, sign: Sign) -> Bool {
  dig.forecasts.any(forecast => {
    forecast.theory.sign == sign
      and forecast.outcome == :came_true
      and truth_of(forecast.theory, dig.plumbing) == :right
  })
}
