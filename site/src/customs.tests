const bell_brings_eels = Belief { deed: :bell, link: :brings, sign: :eels }
const bell_wards_off_eels = Belief { deed: :bell, link: :wards_off, sign: :eels }

fn lull(deed: Deed, signs: List<Sign>) -> Turn { Turn { trouble: :lull, deeds: [deed], signs } }

test "a belief is judged both when its deed is done and when it's passed over" {
  turns = [lull(:bell, [:eels]), lull(:bell, [:rust]), lull(:ice, [:eels]), lull(:ice, [])]
  expect turns.map(turn => bell_brings_eels.is_confirmed_by(turn)) == [true, false, false, true]
  expect turns.map(turn => bell_brings_eels.is_failed_by(turn)) == [false, true, true, false]
  expect turns.map(turn => bell_wards_off_eels.is_confirmed_by(turn)) == [false, true, true, false]
}

test "another trouble says nothing about a belief, unless it's on trial" {
  leak = Turn { trouble: :leak, deeds: [:clamp], signs: [] }
  expect not bell_brings_eels.is_confirmed_by(leak) and not bell_brings_eels.is_failed_by(leak)
  expect not bell_wards_off_eels.is_defied_by(leak)
  expect bell_wards_off_eels.is_failed_by(Turn { ..leak, tested: :bell })
}

test "a taboo is defied by doing its deed, and a rite by passing it over" {
  turns = [lull(:bell, []), lull(:ice, [])]
  expect turns.map(turn => bell_brings_eels.is_defied_by(turn)) == [true, false]
  expect turns.map(turn => bell_wards_off_eels.is_defied_by(turn)) == [false, true]
}

test "three confirmations in a row harden a hunch into a ritual" {
  percents = [u8(1), 2, 3, 4].map(count => confidence(count, 0))
  expect percents == [50, 66, 75, 80]
  expect percents.map(stage_at) == [:hunch, :habit, :ritual, :ritual]
}

test "a hunch survives one failure, but not two" {
  hunch = Custom { id: 0, belief: bell_brings_eels, born: 0, until: 1, witness: 0 }
  shaken = hunch.judged_by(lull(:bell, []))
  expect shaken.is_standing() and shaken.confidence() == 33
  expect shaken.judged_by(lull(:bell, [])).fate == :disproved
  expect Custom { ..hunch, confirmations: 2 }.judged_by(lull(:bell, [])).confidence() == 50
}
