import ./century { Move, replay }
import ./events { Deed }
import ./helpers { first_term, hand_over, meet, theory, whole_century_until, with_valve, works }
import ./notes { longest_line }
import ./orders { Orders }

fn gossip_after(moves: List<Move>) -> List<Text> { gossip(replay(works, moves)) }

test "the staff talk of new customs, and of those that harden" {
  expect gossip_after([]).is_empty()
  expect gossip_after(first_term()[..2]) == [
    "Hardened into a habit: “Do not touch the valve.”",
    "Albie is sure that the long lunch keeps eels away. New custom: “Always serve a long lunch.”",
  ]
}

test "the staff report a trial's outcome" {
  trial = Move.meet(Orders { response: :pumps, trial: :lunch })
  expect gossip_after(first_term()[..2] + [trial])
    .has("Failed its trial: “Always serve a long lunch.”")

  again = Move.meet(Orders { response: :ration, trial: :lunch })
  expect gossip_after(first_term()[..2] + [trial, again])
    .has("Failed once too often, and given up: “Always serve a long lunch.”")
}

test "a ritual that fails is shaken" {
  defiance = Move.meet(Orders { response: :ration, turns_valve: true })
  expect gossip_after(first_term()[..3] + [defiance])[0]
    == "Shaken, and now only a habit: “Do not touch the valve.”"
}

test "the analyst knows a siphon when she sees one" {
  game = replay(works, first_term()[..1] + [Move.analyze(:eels)])
  expect finding(game) == "Analyst: expect eels every 14 years, whatever you do."
}

test "the logbook and the analyst's finding leave with their keeper" {
  moves = first_term() + [Move.analyze(:brimming), hand_over(["a", "b", "c"]), meet(:relay)]
  game = replay(works, moves)
  expect logbook(game) == [Entry { turn: 5, deeds: "I relaid the main.", signs: [] }]
  expect finding(game) is none
}

test "the longest logbook entry fits on a line of the note" {
  lengths = Deed.all.map(deed => phrases.done(deed).size).sorted().reversed()
  expect "In 1900 I turned the valve,  and .".size + lengths[0] + lengths[1] <= longest_line
}

test "a sign is explained only by this keeper's own deeds, staged ones included" {
  second_term = first_term() + [hand_over(["a", "b", "c"]), meet(:relay), meet(:well)]
  expect explanations(replay(works, second_term), :knocking, 6).is_empty()

  trial = Move.meet(Orders { response: :lunch, trial: :valve })
  game = replay(works, [with_valve(:bell), trial, meet(:pumps), meet(:ration)])
  expect game.lore.turns[3].signs == [:rust]
    and explanations(game, :rust, 3) == [
      theory(:valve, :rust, 7), theory(:bell, :rust, 7), theory(:lunch, :rust, 5),
      theory(:valve, :rust, 5),
    ]
}

test "the analyst's delay narrows every showing of her sign, and of no other" {
  var game = replay(works, [Deed.bell, :lunch, :pumps].map(with_valve))
  expect game.play(:analyze(:rust)) and game.play(meet(:ration)) and game.play(meet(:clamp))
  expect game.lore.turns[4].signs == [:rust, :brimming]
  expect explanations(game, :rust, 4) == [theory(:valve, :rust, 5), theory(:pumps, :rust, 5)]
  expect explanations(game, :brimming, 4).size == 6
}

test "a sign that keeps its own time is offered no theory, once the analyst has said so" {
  var game = replay(works, whole_century_until(:trouble(1916)))
  expect game.lore.turns[7].signs.has(:eels) and explanations(game, :eels, 7).size == 1
  expect game.play(:analyze(:eels)) and explanations(game, :eels, 7).is_empty()
}
