// What the staff believe, and how sure of it they are. Nothing here can see the plumbing.
import ./events { Deed, Sign, Turn }

pub type Link = brings | wards_off

// That a deed brings a sign, or keeps it away.
pub data Belief { deed: Deed, link: Link, sign: Sign }

// A taboo forbids its deed. Any other belief demands it.
pub fn Belief.is_taboo(self) -> Bool { @link == :brings and not @sign.is_welcome }

// A belief comes up when the keeper did its deed, or could have, or has put it on trial.
pub fn Belief.comes_up(self, turn: Turn) -> Bool {
  was_on_offer = @deed == :valve or @deed.trouble == turn.trouble
  turn.deeds.has(@deed) or was_on_offer or turn.tested == @deed
}

// The staff reason both ways. If the bell brings eels, then no bell and no eels bears them out.
fn Belief.predicts(self, turn: Turn) -> Bool {
  expects_sign = turn.deeds.has(@deed) == (@link == :brings)
  turn.signs.has(@sign) == expects_sign
}

pub fn Belief.is_confirmed_by(self, turn: Turn) -> Bool { @comes_up(turn) and @predicts(turn) }
pub fn Belief.is_failed_by(self, turn: Turn) -> Bool { @comes_up(turn) and not @predicts(turn) }

pub fn Belief.is_defied_by(self, turn: Turn) -> Bool {
  @comes_up(turn) and turn.deeds.has(@deed) == @is_taboo()
}

// The staff's certainty, in percent. They keep one doubt in hand, so it never reaches 100.
pub fn confidence(confirmations: u8, failures: u8) -> Int {
  claim 0 <= result < 100

  // The staff are never more than half sure of something that has failed as often as it has held.
  claim if failures >= confirmations { result <= 50 }

  100 * Int(confirmations) / (Int(confirmations) + failures + 1)
}

// `price` is the goodwill that it costs to defy a custom once, or to drop it.
pub table Stage | price: Int {
  hunch         | 1
  habit         | 2
  ritual        | 4
}

pub table stage_at(percent: Int) -> Stage {
  0..=59  => :hunch
  60..=74 => :habit
  else    => :ritual
}

// Below this confidence, the staff give a custom up.
pub const least_confidence = 30

// A confirmation never weakens a custom or cheapens defiance, and a failure never does the reverse.
pub proof fn confidence_follows_the_count(confirmations: u8, failures: u8, more: u8) {
  spec now = confidence(confirmations, failures)
  claim if more >= confirmations { confidence(more, failures) >= now }
  claim if more >= failures { confidence(confirmations, more) <= now }
}

pub proof fn surer_customs_cost_more(lower: Int, higher: Int) {
  claim if 0 <= lower <= higher { 0 < stage_at(lower).price <= stage_at(higher).price }
}

pub type Fate = standing | disproved | dropped | forgotten

// A belief that the staff took up. They judged it in the turns from `born` up to, but not
// including, `until`. Its parent is the earlier custom that it grew out of.
pub data Custom {
  key id: Size,
  belief: Belief,
  born: Size,
  until: Size,
  witness: Int,
  parent: Size? = none,
  confirmations: u8 = 1,
  failures: u8 = 0,
  fate: Fate = :standing,
}

pub fn Custom.is_standing(self) -> Bool { @fate == :standing }
pub fn Custom.confidence(self) -> Int { confidence(@confirmations, @failures) }
pub fn Custom.stage(self) -> Stage { stage_at(@confidence()) }

// The custom after the staff have chalked up one more turn.
pub fn Custom.judged_by(self, turn: Turn) -> Custom {
  if not @is_standing() { return self }

  var judged = Custom { ..self, until: @until + 1 }
  if @belief.is_confirmed_by(turn) { judged.confirmations += 1 }
  if @belief.is_failed_by(turn) { judged.failures += 1 }
  if judged.confidence() < least_confidence { judged.fate = :disproved }
  judged
}
