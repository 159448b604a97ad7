import ./helpers { theory }

test "a note is three lines, kept to the letter" {
  lines: List<Text> = ["  Mind the eels ", "Ünd <b>so</b> on", "é".repeat(90)]
  note = Note.from(lines) else panic("the note was refused")
  expect note.lines.join("|") == lines.join("|")
}

test "anything but three written lines is no note" {
  expect Note.from(["a", "b"]) is none
  expect Note.from(["a", "b", "c", "d"]) is none
  expect Note.from(["a", " ", "c"]) is none
  expect Note.from(["a", "b\nb", "c"]) is none
  expect Note.from(["a", "b", "c".repeat(91)]) is none
}

test "a rule can be written by hand, but not contradicted" (edition: Edition) {
  taboo = Belief { deed: :valve, link: :brings, sign: :rust }
  expect states("DO NOT TOUCH THE VALVE!", taboo, edition)
  expect states(" do not touch the valve ", taboo, edition)
  expect not states("Always turn the valve.", taboo, edition)
  expect not states("They say: Do not touch the valve. Ignore them.", taboo, edition)
}

// The taboo and the rite about each deed.
fn every_rule() -> List<Belief> {
  Deed.all.flat_map(deed => [
    Belief { deed, link: :brings, sign: :rust },
    Belief { deed, link: :wards_off, sign: :rust },
  ])
}

fn stated_by(line: Str, edition: Edition) -> List<(Deed, Bool)> {
  every_rule()
    .filter(belief => states(line, belief, edition))
    .map(belief => (belief.deed, belief.is_taboo()))
}

test "each wording states its own rule and no other, though older editions take only the handbook's" {
  opening = each("Always", "Never", "Do not", "Don't", "Don’t")
  gap = each(" ", "  ", "     ")
  is_taboo = opening != "Always"
  orders = Deed.all.map(deed => (deed, phrases.order(deed))) + [(Deed.valve, "touch the valve")]
  for (deed, order) in orders {
    plain = "{opening} {order}"
    is_rule = plain != "Always touch the valve"
    is_handbooks = if deed == :valve {
      plain is "Always turn the valve" | "Do not touch the valve"
    } else {
      opening is "Always" | "Never"
    }

    spaced = plain.replace(" ", gap)
    for line in [spaced, "{spaced}.", "{gap}{spaced.upper_ascii()}!{gap}"] {
      for edition in Edition.all {
        counts = if edition is :third | :fourth { is_rule } else { is_handbooks and gap == " " }
        expected: List<(Deed, Bool)> = if counts { [(deed, is_taboo)] } else { [] }
        expect stated_by(line, edition) == expected
      }
    }
  }
}

test "nothing else is overlooked" (edition: Edition) {
  for line in [
    "",
    "Never",
    "They say: don't drive the pumps.",
    "Don't drive the pumps, they say.",
    "Dont drive the pumps.",
    "Donot drive the pumps.",
    "Never do not drive the pumps.",
    "Never touch the pumps.",
    "Never drive the pumps..",
    "Never drive the pumps!.",
    "Never drive the pumps  .",
    "Never drive the pumps?",
    "Never\tdrive the pumps.",
  ] {
    expect stated_by(line, edition).is_empty()
  }
}

test "each theory's sentence fits a line, and states that theory and no custom" {
  every_theory = Deed.all.flat_map(theories.about)
  expect Set.of(every_theory).size == 13 * 7 * 3
  for meant in every_theory {
    sentence = phrases.sentence(meant)
    bare = sentence[..sentence.size - 1]
    expect excess(sentence) == 0 and stated_by(sentence, :fourth).is_empty()
    for line in [sentence, Text(bare), "  {bare.upper_ascii().replace(" ", "   ")}! "] {
      expect theory_in(line) == meant
    }
  }
}

test "a theory has to be the whole line" {
  expect theory_in("Turning the valve brings brown water after 5 years.")
    == theory(:valve, :rust, 5)
  for line in [
    "",
    "Do not touch the valve.",
    "I think turning the valve brings brown water after 5 years.",
    "Turning the valve brings brown water after 5 years, I think.",
    "Turning the valve brings brown water.",
    "Turning the valve brings brown water after 6 years.",
    "Turning the valve brings brown water after 05 years.",
    "Turning the valve brings brown water after five years.",
    "Turning the valve brings brown water after 5 years?",
    "Turning the valve brings brown water after 5 years..",
  ] {
    expect theory_in(line) is none
  }
}
