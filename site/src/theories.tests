import ./calendar { sign_year }
import ./century { Century, Move, replay }
import ./editions { Edition }
import ./gauges { Gauges }
import ./orders { Orders }
import ./helpers { first_term, meet, with_valve, take_up, theory, whole_century, works }

test "a keeper holds up to three different theories, for nothing" {
  var game = Century(works)
  expect game.play(take_up(:valve, :rust, 5)) and not game.play(take_up(:valve, :rust, 5))
  expect game.play(take_up(:valve, :brimming, 9)) and game.play(take_up(:bell, :eels, 7))
  expect not game.play(take_up(:valve, :rust, 7))
  expect not game.play(:withdraw(theory(:valve, :rust, 7)))

  expect game.play(:withdraw(theory(:valve, :brimming, 9))) and game.play(take_up(:valve, :rust, 7))
  expect game.stakes.held
    == [theory(:valve, :rust, 5), theory(:bell, :eels, 7), theory(:valve, :rust, 7)]
  expect game.gauges == Century(works).gauges
}

test "theories can be changed at the desk, but not once the century has ended" (
  any_theory: Theory,
) {
  var at_desk = replay(works, first_term()), ended = replay(works, whole_century())
  expect at_desk.play(:take_up(any_theory)) and at_desk.play(:withdraw(any_theory))
  expect not ended.play(:take_up(any_theory))
}

test "an older century takes up no theory" (any_theory: Theory) {
  var game = Century(works, edition: each(Edition.first, Edition.second, Edition.third))
  expect not game.play(:take_up(any_theory))
}

// The goodwill after each turn. All of the moves have to be accepted.
fn goodwill_over(moves: List<Move>) -> List<Int> {
  var game = Century(works), levels = List<Int>()
  for move in moves {
    expect game.play(move)
    if move is :meet(_) { levels.push(game.gauges.goodwill) }
  }

  levels
}

fn forecasts_after(moves: List<Move>) -> List<(Int, Outcome)> {
  replay(works, moves).stakes.forecasts
    .map(forecast => (sign_year(forecast.due()), forecast.outcome))
}

test "a forecast earns or costs 2 goodwill in its year, and changes nothing else" {
  held = [take_up(:valve, :rust, 5), take_up(:valve, :brimming, 9), take_up(:bell, :eels, 7)]
  expect forecasts_after(held + first_term()[..1]) == [(1905, :open), (1909, :open), (1907, :open)]
  expect goodwill_over(first_term()) == [12, 13, 13, 13, 13]
  expect goodwill_over(held + first_term()) == [12, 13, 15, 13, 15]
  expect replay(works, held + first_term()[..3]).stakes.held.size == 3
  expect replay(works, held + first_term()[..4]).stakes.held
    == [theory(:valve, :rust, 5), theory(:valve, :brimming, 9)]

  (staked, plain) = (replay(works, held + first_term()), replay(works, first_term()))
  expect staked.gauges == Gauges { ..plain.gauges, goodwill: 15 } and staked.lore == plain.lore
}

test "a theory that's taken up after its deed forecasts nothing, even if it was held then" {
  brown = theory(:valve, :rust, 5)
  late = first_term()[..1] + [Move.take_up(brown)] + first_term()[1..]
  expect forecasts_after(late).is_empty() and goodwill_over(late) == [12, 13, 13, 13, 13]

  again = [Move.take_up(brown), with_valve(:bell), :withdraw(brown)] + late[1..]
  expect forecasts_after(again) == [(1905, :lapsed)]
    and goodwill_over(again) == [12, 13, 13, 13, 13]
}

test "a staged deed forecasts too, and a theory that fails loses its other forecasts for good" {
  flood = take_up(:valve, :flood, 5)
  staged: List<Move> = [flood, with_valve(:bell), :meet(Orders { response: :lunch, trial: :valve })]
  expect forecasts_after(staged) == [(1905, :open), (1907, :open)]
  expect replay(works, staged + [meet(:pumps)]).stakes.held.is_empty()

  moves = staged + [meet(:pumps), flood, meet(:ration)]
  expect goodwill_over(moves)[2..] == [11, 11]
  expect forecasts_after(moves) == [(1905, :failed), (1907, :lapsed)]
}

test "the water pays for failed forecasts that the goodwill can't" {
  held = [take_up(:valve, :flood, 7), take_up(:valve, :eels, 7), take_up(:bell, :flood, 7)]
  term = [Deed.bell, :books, :well, :ration].map(with_valve)
  expect replay(works, held + term).gauges
    == Gauges { water: 6, money: 16, goodwill: 0, people: 4450 }
  expect replay(works, term).gauges == Gauges { water: 7, money: 16, goodwill: 5, people: 4500 }
}

test "a forecast comes true whatever caused its sign" {
  held = [take_up(:valve, :rust, 5), take_up(:bell, :rust, 5), take_up(:valve, :brimming, 7)]
  expect goodwill_over(held + first_term()) == [12, 13, 17, 15, 15]
}

test "nothing is forecast for after 1999" {
  moves = whole_century()[..56] + [take_up(:valve, :rust, 5)]
  game = replay(works, whole_century())
  late = [47, 48].map(turn => with_valve(game.lore.turns[turn].deeds[0]))
  expect calendar.deed_year(replay(works, moves).turn()) == 1994
  expect forecasts_after(moves + late) == [(1999, :open)]
}
