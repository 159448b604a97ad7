import ./century { Century, Move, dig_after }
import ./customs { Link }
import ./events { Sign }
import ./phrases
import ./helpers {
  busy_century, first_term, hand_over, moves_until, take_up, theory, whole_century, with_valve,
  works,
}

fn verdict_on(deed: Deed, link: Link, sign: Sign) -> Verdict {
  verdict(Belief { deed, link, sign }, Plumbing(works))
}

test "a belief is judged by what its deed really does" {
  expect verdict_on(:bell, :brings, :eels) == :idle
  expect verdict_on(:clamp, :brings, :knocking) == :lucky
  expect verdict_on(:clamp, :brings, :eels) == :wise
  expect verdict_on(:pumps, :wards_off, :eels) == :wise
  expect verdict_on(:clamp, :wards_off, :knocking) == :backward
  expect verdict_on(:pumps, :brings, :rust) == :backward
  expect verdict_on(:valve, :brings, :eels) == :half_right
}

test "one turn of the valve is behind three of the first five customs" {
  dig = dig_after(first_term())
  valve = some(Cause { deed: :valve, turn: 0 })
  expect List.filled_by(5, id => true_cause(dig, id)) == [none, none, valve, valve, valve]
  expect lineage(dig.lore.customs, 3) == [3, 2] and most_notable(dig.lore.customs) == 3
}

test "a note counts for a custom only while the custom stands" {
  dig = dig_after(first_term() + [hand_over(["Always ration the town.", "b", "c"])])
  expect heirs(dig, dig.lore.customs[3]) == [1] and heirs(dig, dig.lore.customs[2]).is_empty()

  // The founder's note has the valve's rule too, but that was before there was any custom.
  expect heirs(dig, dig.lore.customs[0]).is_empty()

  // Every note has the rule, but the custom is disproved in the third keeper's term.
  whole = dig_after(whole_century())
  expect heirs(whole, whole.lore.customs[3]) == [1, 2]
}

test "a rule that was struck out before the handover isn't handed down by a leftover line" {
  leftover = hand_over(["Always ration the town.", "b", "c"])
  dig = dig_after(first_term() + [Move.drop(:ration), leftover])
  expect heirs(dig, dig.lore.customs[3]).is_empty()
}

test "a rule that its heir struck out on arriving was still handed down" {
  note = hand_over(["Always ration the town.", "b", "c"])
  dig = dig_after(first_term() + [note, Move.drop(:ration)])
  expect heirs(dig, dig.lore.customs[3]) == [1]
}

test "a custom's heirs are the keepers who arrived to find it in both the handbook and their note" {
  for number in 1..=200 {
    var game = Century(number), arrivals = List<(Size, Int)>()
    for move in busy_century(number) {
      expect game.play(move)
      :hand_over(note) = move else continue
      for custom in game.lore.handbook() {
        if note.lines.has(phrases.rule(custom.belief)) { arrivals.push((custom.id, game.keeper())) }
      }
    }

    dig = game.dig_up() else panic("a busy century is played to its end")
    for custom in dig.lore.customs {
      expect heirs(dig, custom)
        == arrivals.filter(((id, _)) => id == custom.id).map(((_, keeper)) => keeper)
    }
  }
}

test "a theory is judged by its sign's law" {
  expect truth_of(theory(:valve, :brimming, 9), Plumbing(works)) == :right
  expect truth_of(theory(:valve, :rust, 9), Plumbing(works)) == :mistimed
  expect truth_of(theory(:valve, :flood, 9), Plumbing(works)) == :wrong
  expect truth_of(theory(:valve, :eels, 7), Plumbing(works)) == :wrong
}

test "a theory has one record, under the first keeper who forecast by it, whoever first held it" {
  note = hand_over(["Turning the valve brings brown water after 5 years.", "b", "c"])
  second_term = [Deed.clamp, :well, :relay, :lunch, :ice].map(with_valve)
  moves = first_term() + [take_up(:valve, :rust, 5), note] + second_term + [note]
  dig = dig_after(moves_until(:trouble(1924), whole_century(opening: moves)))
  expect records(dig)
    == [Record { theory: theory(:valve, :rust, 5), keeper: 1, came_true: 5, failed: 0 }]
}

test "a right theory whose only forecast lapsed has a record, but proves nothing" {
  brown = theory(:valve, :rust, 5)
  dig = dig_after([Move.take_up(brown), with_valve(:bell), :withdraw(brown)] + first_term()[1..])
  expect records(dig) == [Record { theory: brown, keeper: 0, came_true: 0, failed: 0 }]
  expect not is_proved(dig, :rust)
}

test "a wrong theory that came true proves nothing" {
  expect not is_proved(dig_after([take_up(:bell, :rust, 5)] + first_term()), :rust)
}
