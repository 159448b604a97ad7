import ./helpers { fingerprint }
import ./works_numbers { most_works }

fn turn_of(deed: Deed) -> Turn { Turn { trouble: :lull, deeds: [deed], signs: [] } }

test "a pipe answers once, after exactly its delay" {
  turns = [Deed.ice, :bell, :ice, :ice, :ice, :ice, :ice].map(turn_of)
  law = Law.pipe(:bell, 3)
  expect List.filled_by(8, turn => turn).filter(turn => law.fires(turns[..turn])) == [4]
}

test "a siphon keeps its own time" (deed: Deed) {
  turns = List.filled(13, turn_of(deed))
  expect List.filled_by(14, turn => turn).filter(turn => Law.siphon(6).fires(turns[..turn]))
    == [0, 6, 12]
}

test "a works number always gives the same laws" (number: u16) {
  expect Plumbing(number) == Plumbing(number)
}

test "the first turn shows one nuisance, which is nobody's fault" (number: u16) {
  signs = Plumbing(number).signs_after([])
  expect signs.size == 1 and not signs[0].is_welcome
}

test "the valve has four natures, so knowing one works doesn't give away the next" {
  natures = List.filled_by(60, number => number).map(number => {
    Plumbing(number).signs_from(:valve).map(sign => sign.is_welcome)
  })

  expect Set.of(natures).size == 4
}

test "every works has one siphon and six pipes, and only the valve feeds two" {
  for number in 1..=most_works {
    plumbing = Plumbing(number)
    expect plumbing.laws.count(law => law is :siphon(_)) == 1
    expect Deed.all.all(
      deed => plumbing.signs_from(deed).size <= if deed == :valve { 2 } else { 1 }
    )
  }
}

fn spelled_out(number: Int) -> Text {
  plumbing = Plumbing(number)
  laws = Sign.all.map(sign => match plumbing.law(sign) {
    :pipe(cause, delay) => "{sign.name}: {cause.name} {delay}"
    :siphon(period) => "{sign.name}: every {period}"
  })

  laws.join(", ")
}

// A save holds only the number. If this fails, games in progress have been given other laws, so
// mend the code and not the record. A new version of `random` could do that too.
test "every works number keeps the laws that it was first given" {
  expect spelled_out(101)
    == "knocking: relay 3, rust: every 5, flood: well 4, eels: bell 2, fountain: pumps 3, "
      + "sweetness: ice 4, brimming: books 3"
  expect spelled_out(9999)
    == "knocking: well 2, rust: every 5, flood: pumps 2, eels: valve 3, fountain: ration 2, "
      + "sweetness: lunch 3, brimming: engine 2"
  expect fingerprint(List.filled_by(9999, at => spelled_out(at + 1)).join("\n"))
    == "24d0ce6ade81b44e"
}
