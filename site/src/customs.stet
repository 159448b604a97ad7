// What the staff believe, and how sure of it they are. Nothing here can see the plumbing.
import ./events { Deed, Sign, Turn }

pub type Link = brings | wards_off

// That a deed brings a sign, or keeps it away.
pub data Belief { deed: Deed, link: Link, sign: Sign }

pub type Mark = confirmation | failure | blank

// What the staff should chalk up for a turn. The claims use this and the code doesn't, so that a
// slip in either is caught.
pub spec fn mark(belief: Belief, turn: Turn) -> Mark {
  was_done = turn.deeds.has(belief.deed)
  if not was_done and not was_passed_over(belief.deed, turn) { return :blank }
  match (belief.link, was_done, turn.signs.has(belief.sign)) {
    (:brings, true, true) | (:brings, false, false) => :confirmation
    (:wards_off, true, false) | (:wards_off, false, true) => :confirmation
    else => :failure
  }
}

// The keeper didn't do the deed, though it was on offer or on trial. The valve is always on offer.
pub spec fn was_passed_over(deed: Deed, turn: Turn) -> Bool {
  not turn.deeds.has(deed)
    and (deed == :valve or deed.trouble == turn.trouble or turn.tested == deed)
}

// A taboo forbids its deed. Any other belief demands it.
pub fn Belief.is_taboo(self) -> Bool { @link == :brings and not @sign.is_welcome }

// A belief comes up when the keeper did its deed, or could have, or has put it on trial.
pub fn Belief.comes_up(self, turn: Turn) -> Bool {
  was_on_offer = @deed == :valve or @deed.trouble == turn.trouble
  turn.deeds.has(@deed) or was_on_offer or turn.tested == @deed
}

// The staff reason both ways. If the bell brings eels, then no bell and no eels bears them out.
fn Belief.predicts(self, turn: Turn) -> Bool {
  expects_sign = turn.deeds.has(@deed) == (@link == :brings)
  turn.signs.has(@sign) == expects_sign
}

pub fn Belief.is_confirmed_by(self, turn: Turn) -> Bool {
  claim result == (mark(self, turn) == :confirmation)

  @comes_up(turn) and @predicts(turn)
}

pub fn Belief.is_failed_by(self, turn: Turn) -> Bool {
  claim result == (mark(self, turn) == :failure)

  @comes_up(turn) and not @predicts(turn)
}

// No turn bears out both a belief and its opposite, and the staff can't ignore a deed that was
// done.
pub proof fn evidence_cuts_one_way(deed: Deed, sign: Sign, turn: Turn) {
  spec brings = Belief { deed, link: :brings, sign }
  spec wards_off = Belief { deed, link: :wards_off, sign }
  claim not (brings.is_confirmed_by(turn) and wards_off.is_confirmed_by(turn))
  claim if turn.deeds.has(deed) { brings.is_failed_by(turn) or wards_off.is_failed_by(turn) }
}

pub fn Belief.is_defied_by(self, turn: Turn) -> Bool {
  @comes_up(turn) and turn.deeds.has(@deed) == @is_taboo()
}

pub spec fn percent_sure(confirmations: Int, failures: Int) -> Int {
  100 * confirmations / max(1, confirmations + failures + 1)
}

// The staff's certainty, in percent. They keep one doubt in hand, so it never reaches 100.
pub fn confidence(confirmations: u8, failures: u8) -> Int {
  claim result == percent_sure(confirmations, failures)
  claim 0 <= result < 100

  // The staff are never more than half sure of something that has failed as often as it has held.
  claim if failures >= confirmations { result <= 50 }

  100 * Int(confirmations) / (Int(confirmations) + failures + 1)
}

// `price` is the goodwill that it costs to defy a custom once, or to drop it.
pub table Stage | price: Int {
  hunch         | 1
  habit         | 2
  ritual        | 4
}

pub table stage_at(percent: Int) -> Stage {
  0..=59  => :hunch
  60..=74 => :habit
  else    => :ritual
}

// Below this confidence, the staff give a custom up.
pub const least_confidence = 30

// A confirmation never weakens a custom or cheapens defiance, and a failure never does the reverse.
pub proof fn confidence_follows_the_count(confirmations: u8, failures: u8, more: u8) {
  spec now = confidence(confirmations, failures)
  claim if more >= confirmations { confidence(more, failures) >= now }
  claim if more >= failures { confidence(confirmations, more) <= now }
}

pub proof fn surer_customs_cost_more(lower: Int, higher: Int) {
  claim if 0 <= lower <= higher { 0 < stage_at(lower).price <= stage_at(higher).price }
}

pub type Fate = standing | disproved | dropped | forgotten

// A belief that the staff took up. They judged it in the turns from `born` up to, but not
// including, `until`. Its parent is the earlier custom that it grew out of.
pub data Custom {
  key id: Size,
  belief: Belief,
  born: Size,
  until: Size,
  witness: Int,
  parent: Size? = none,
  confirmations: u8 = 1,
  failures: u8 = 0,
  fate: Fate = :standing,
}

// The goodwill that it should cost to defy or drop a custom: 1 for a hunch, 2 for a habit and 4 for
// a ritual.
pub spec fn price_of(custom: Custom) -> Int {
  percent = percent_sure(custom.confirmations, custom.failures)
  if percent < 60 { 1 } else if percent < 75 { 2 } else { 4 }
}

// The ending numbers the customs from 1, in the order that they were adopted.
pub fn Custom.number(self) -> Int { @id + 1 }

pub fn Custom.is_standing(self) -> Bool { @fate == :standing }

pub fn Custom.confidence(self) -> Int {
  claim result == percent_sure(@confirmations, @failures)

  confidence(@confirmations, @failures)
}

pub fn Custom.stage(self) -> Stage {
  claim result.price == price_of(self)

  stage_at(@confidence())
}

// The custom after the staff have chalked up one more turn.
pub fn Custom.judged_by(self, turn: Turn) -> Custom {
  if not @is_standing() { return self }

  var judged = Custom { ..self, until: @until + 1 }
  if @belief.is_confirmed_by(turn) { judged.confirmations += 1 }
  if @belief.is_failed_by(turn) { judged.failures += 1 }
  if judged.confidence() < least_confidence { judged.fate = :disproved }
  judged
}
