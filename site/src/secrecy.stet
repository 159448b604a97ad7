// Proves that a keeper learns of the laws only by the signs and the analyst. Nothing calls this.
part of century

// Two games that are the same in all but their plumbing. The other fields aren't listed, so that a
// move can't leave a law in one that's added later.
spec fn look_alike(one: Century, other: Century) -> Bool {
  identical(Century { ..one, plumbing: other.plumbing }, other)
}

// They accept the same moves, and go on looking alike until they show different signs.
pub fn only_signs_tell_them_apart(
  take one: Century,
  take other: Century,
  move: Move,
) -> ProofOnly<Bool> {
  claim result

  spec were_alike = look_alike(one, other)
  accepted = (one.play(move), other.play(move))
  proof_only(
    if were_alike {
      accepted.0 == accepted.1
        and (look_alike(one, other)
          or one.lore.turns.last()?.signs != other.lore.turns.last()?.signs)
    }
  )
}

// Add a line here for each new question that the page may ask of a game.
pub proof fn lookalikes_answer_alike(
  one: Century,
  other: Century,
  custom: Custom,
  sign: Sign,
  lines: [Text],
  theory: Theory,
) {
  require look_alike(one, other)

  claim one.keeper() == other.keeper() and one.turn() == other.turn()
  claim one.phase() == other.phase() and one.inherited_note() == other.inherited_note()
  claim one.can_drop(custom) == other.can_drop(custom)
  claim one.can_analyze(sign) == other.can_analyze(sign)
  claim one.can_take_up(theory) == other.can_take_up(theory)
  claim one.preserved_by(lines) == other.preserved_by(lines)
}

spec fn have_same_timing(one: Law, other: Law) -> Bool {
  match (one, other) {
    (:pipe(_, delay), :pipe(_, other_delay)) => delay == other_delay
    else => one == other
  }
}

// The analyst gives away the timing of the keeper's own sample, and not its deed or any other law.
pub proof fn the_analyst_tells_only_when(one: Century, other: Century) {
  require look_alike(one, other)
  require every sample in one.samples {
    if sample.turn / 5 == one.keeper() {
      have_same_timing(one.plumbing.law(sample.sign), other.plumbing.law(sample.sign))
    }
  }

  claim one.finding() == other.finding()
}
