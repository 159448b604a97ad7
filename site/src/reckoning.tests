import ./century { Century, Move, dig_after }
import ./customs { Link }
import ./events { Sign }
import ./phrases
import ./helpers { busy_century, first_term, hand_over, whole_century, works }

fn verdict_on(deed: Deed, link: Link, sign: Sign) -> Verdict {
  verdict(Belief { deed, link, sign }, Plumbing(works))
}

test "a belief is judged by what its deed really does" {
  expect verdict_on(:bell, :brings, :eels) == :idle
  expect verdict_on(:clamp, :brings, :knocking) == :lucky
  expect verdict_on(:clamp, :brings, :eels) == :wise
  expect verdict_on(:pumps, :wards_off, :eels) == :wise
  expect verdict_on(:clamp, :wards_off, :knocking) == :backward
  expect verdict_on(:pumps, :brings, :rust) == :backward
  expect verdict_on(:valve, :brings, :eels) == :half_right
}

test "one turn of the valve is behind three of the first five customs" {
  dig = dig_after(first_term())
  valve = some(Cause { deed: :valve, turn: 0 })
  expect List.filled_by(5, id => true_cause(dig, id)) == [none, none, valve, valve, valve]
  expect lineage(dig.lore.customs, 3) == [3, 2] and most_notable(dig.lore.customs) == 3
}

test "a note counts for a custom only while the custom stands" {
  dig = dig_after(first_term() + [hand_over(["Always ration the town.", "b", "c"])])
  expect heirs(dig, dig.lore.customs[3]) == [1] and heirs(dig, dig.lore.customs[2]).is_empty()

  // The founder's note has the valve's rule too, but that was before there was any custom.
  expect heirs(dig, dig.lore.customs[0]).is_empty()

  // Every note has the rule, but the custom is disproved in the third keeper's term.
  whole = dig_after(whole_century())
  expect heirs(whole, whole.lore.customs[3]) == [1, 2]
}

test "a rule that was struck out before the handover isn't handed down by a leftover line" {
  leftover = hand_over(["Always ration the town.", "b", "c"])
  dig = dig_after(first_term() + [Move.drop(:ration), leftover])
  expect heirs(dig, dig.lore.customs[3]).is_empty()
}

test "a rule that its heir struck out on arriving was still handed down" {
  note = hand_over(["Always ration the town.", "b", "c"])
  dig = dig_after(first_term() + [note, Move.drop(:ration)])
  expect heirs(dig, dig.lore.customs[3]) == [1]
}

test "a custom's heirs are the keepers who arrived to find it in both the handbook and their note" {
  for number in 1..=200 {
    var game = Century(number), arrivals = List<(Size, Int)>()
    for move in busy_century(number) {
      expect game.play(move)
      :hand_over(note) = move else continue
      for custom in game.lore.handbook() {
        if note.lines.has(phrases.rule(custom.belief)) { arrivals.push((custom.id, game.keeper())) }
      }
    }

    dig = game.dig_up() else panic("a busy century is played to its end")
    for custom in dig.lore.customs {
      expect heirs(dig, custom)
        == arrivals.filter(((id, _)) => id == custom.id).map(((_, keeper)) => keeper)
    }
  }
}
