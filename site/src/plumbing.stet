// The hidden pipes. Each sign has one law, which is drawn when the works are built.
import random
import ./events { Deed, Sign, Turn }

// These are counted in turns. Nothing answers in the turn that caused it, or even in the next.
pub type Delay = Int where 2 <= it <= 4
pub type Period = Int where 5 <= it <= 7

// A pipe carries a deed to a sign. A siphon fills and empties by itself, whatever anyone does.
pub type Law = pipe(cause: Deed, delay: Delay) | siphon(period: Period)

// What a law means, for the claims. It's kept apart from `fires`, so that a slip there is caught.
pub spec fn is_due(law: Law, turns: [Turn], at: Int) -> Bool {
  match law {
    :pipe(cause, delay) => 0 <= at - delay < turns.size and turns[at - delay].deeds.has(cause)
    :siphon(period) => at / period * period == at
  }
}

// Whether the law's sign shows in the turn that comes after `past`.
pub fn Law.fires(self, past: [Turn]) -> Bool {
  claim result == is_due(self, past, past.size)

  // No pipe gives a sign unless its deed was done five, seven or nine years before.
  claim if result and self is :pipe(cause, _) {
    any at, turn in past { turn.deeds.has(cause) and 2 <= past.size - at <= 4 }
  }

  match self {
    :pipe(cause, delay) => past.size >= delay and past[past.size - delay].deeds.has(cause)
    :siphon(period) => past.size % period == 0
  }
}

pub type Plumbing { laws: List<Law> } where laws.size == Sign.all.size

pub fn Plumbing.law(self, sign: Sign) -> Law { @laws[Int(sign)] }

pub fn Plumbing.signs_after(self, past: [Turn]) -> List<Sign> {
  claim every sign: Sign { result.has(sign) == is_due(@law(sign), past, past.size) }

  Sign.all.filter(sign => @law(sign).fires(past))
}

// The signs that a deed really brings, in the end.
pub fn Plumbing.signs_from(self, deed: Deed) -> List<Sign> {
  Sign.all.filter(sign => @law(sign) is :pipe(cause, _) and cause == deed)
}

// Builds the works that have this number. The same number always gives the same laws.
pub fn Plumbing.new(number: Int) -> Plumbing {
  var rng = random.stream(number, 0)
  var laws = rng.sample(Deed.all.filter(deed => deed != :valve), Sign.all.size)
    .map(cause => Law.pipe(cause, rng.between(2, 4)))
  nuisances = rng.sample(Sign.all.filter(sign => not sign.is_welcome), 2)
  blessing = rng.sample(Sign.all.filter(sign => sign.is_welcome), 1)[0]

  // A siphon empties in the very first turn, so the staff soon have something to explain.
  laws[Int(nuisances[0])] = :siphon(rng.between(5, 7))

  // The valve may do harm, or good, or harm and then good, or nothing at all.
  nature = rng.below(6)
  if nature is 1..=3 { laws[Int(nuisances[1])] = :pipe(:valve, rng.between(2, 3)) }
  if nature is 2..=5 { laws[Int(blessing)] = :pipe(:valve, 4) }

  Plumbing { laws }
}
