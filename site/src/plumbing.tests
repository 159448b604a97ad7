fn turn_of(deed: Deed) -> Turn { Turn { trouble: :lull, deeds: [deed], signs: [] } }

test "a pipe answers once, after exactly its delay" {
  turns = [Deed.ice, :bell, :ice, :ice, :ice, :ice, :ice].map(turn_of)
  law = Law.pipe(:bell, 3)
  expect List.filled_by(8, turn => turn).filter(turn => law.fires(turns[..turn])) == [4]
}

test "a siphon keeps its own time" (deed: Deed) {
  turns = List.filled(13, turn_of(deed))
  expect List.filled_by(14, turn => turn).filter(turn => Law.siphon(6).fires(turns[..turn]))
    == [0, 6, 12]
}

test "a works number always gives the same laws" (number: u16) {
  expect Plumbing(number) == Plumbing(number)
}

test "the first turn shows one nuisance, which is nobody's fault" (number: u16) {
  signs = Plumbing(number).signs_after([])
  expect signs.size == 1 and not signs[0].is_welcome
}

test "the valve has four natures, so knowing one works doesn't give away the next" {
  natures = List.filled_by(60, number => number).map(number => {
    Plumbing(number).signs_from(:valve).map(sign => sign.is_welcome)
  })

  expect Set.of(natures).size == 4
}
