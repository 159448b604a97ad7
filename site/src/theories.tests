import ./calendar { deed_year, sign_year }
import ./century { Century, Move, replay }
import ./editions { Edition }
import ./gauges { Gauges }
import ./orders { Orders }
import ./phrases
import ./helpers {
  fingerprint, first_term, hand_over, meet, take_up, theorizing_century, theory, whole_century,
  whole_century_until, with_valve, works,
}

test "a keeper holds up to three different theories, for nothing" {
  var game = Century(works)
  expect game.play(take_up(:valve, :rust, 5)) and not game.play(take_up(:valve, :rust, 5))
  expect game.play(take_up(:valve, :brimming, 9)) and game.play(take_up(:bell, :eels, 7))
  expect not game.play(take_up(:valve, :rust, 7))
  expect not game.play(:withdraw(theory(:valve, :rust, 7)))

  expect game.play(:withdraw(theory(:valve, :brimming, 9))) and game.play(take_up(:valve, :rust, 7))
  expect game.stakes.held
    == [theory(:valve, :rust, 5), theory(:bell, :eels, 7), theory(:valve, :rust, 7)]
  expect game.gauges == Century(works).gauges
}

test "theories can be changed at the desk, but not once the century has ended" (
  any_theory: Theory,
) {
  var at_desk = replay(works, first_term()), ended = replay(works, whole_century())
  expect at_desk.play(:take_up(any_theory)) and at_desk.play(:withdraw(any_theory))
  expect not ended.play(:take_up(any_theory))
}

test "an older century takes up no theory" (any_theory: Theory) {
  var game = Century(works, edition: each(Edition.first, Edition.second, Edition.third))
  expect not game.play(:take_up(any_theory))
}

// The goodwill after each turn. All of the moves have to be accepted.
fn goodwill_over(moves: List<Move>) -> List<Int> {
  var game = Century(works), levels = List<Int>()
  for move in moves {
    expect game.play(move)
    if move is :meet(_) { levels.push(game.gauges.goodwill) }
  }

  levels
}

fn forecasts_after(moves: List<Move>) -> List<(Int, Outcome)> {
  replay(works, moves).stakes.forecasts
    .map(forecast => (sign_year(forecast.due()), forecast.outcome))
}

test "a forecast earns or costs 2 goodwill in its year, and changes nothing else" {
  held = [take_up(:valve, :rust, 5), take_up(:valve, :brimming, 9), take_up(:bell, :eels, 7)]
  expect forecasts_after(held + first_term()[..1]) == [(1905, :open), (1909, :open), (1907, :open)]
  expect goodwill_over(first_term()) == [12, 13, 13, 13, 13]
  expect goodwill_over(held + first_term()) == [12, 13, 15, 13, 15]
  expect replay(works, held + first_term()[..3]).stakes.held.size == 3
  expect replay(works, held + first_term()[..4]).stakes.held
    == [theory(:valve, :rust, 5), theory(:valve, :brimming, 9)]

  (staked, plain) = (replay(works, held + first_term()), replay(works, first_term()))
  expect staked.gauges == Gauges { ..plain.gauges, goodwill: 15 } and staked.lore == plain.lore
}

test "a theory that's taken up after its deed forecasts nothing, even if it was held then" {
  brown = theory(:valve, :rust, 5)
  late = first_term()[..1] + [Move.take_up(brown)] + first_term()[1..]
  expect forecasts_after(late).is_empty() and goodwill_over(late) == [12, 13, 13, 13, 13]

  again = [Move.take_up(brown), with_valve(:bell), :withdraw(brown)] + late[1..]
  expect forecasts_after(again) == [(1905, :lapsed)]
    and goodwill_over(again) == [12, 13, 13, 13, 13]
}

test "a staged deed forecasts too, and a theory that fails loses its other forecasts for good" {
  flood = take_up(:valve, :flood, 5)
  staged: List<Move> = [flood, with_valve(:bell), :meet(Orders { response: :lunch, trial: :valve })]
  expect forecasts_after(staged) == [(1905, :open), (1907, :open)]
  expect replay(works, staged + [meet(:pumps)]).stakes.held.is_empty()

  moves = staged + [meet(:pumps), flood, meet(:ration)]
  expect goodwill_over(moves)[2..] == [11, 11]
  expect forecasts_after(moves) == [(1905, :failed), (1907, :lapsed)]
}

test "the water pays for failed forecasts that the goodwill can't" {
  held = [take_up(:valve, :flood, 7), take_up(:valve, :eels, 7), take_up(:bell, :flood, 7)]
  term = [Deed.bell, :books, :well, :ration].map(with_valve)
  expect replay(works, held + term).gauges
    == Gauges { water: 6, money: 16, goodwill: 0, people: 4450 }
  expect replay(works, term).gauges == Gauges { water: 7, money: 16, goodwill: 5, people: 4500 }
}

test "a forecast comes true whatever caused its sign" {
  held = [take_up(:valve, :rust, 5), take_up(:bell, :rust, 5), take_up(:valve, :brimming, 7)]
  expect goodwill_over(held + first_term()) == [12, 13, 17, 15, 15]
}

test "nothing is forecast for after 1999" {
  moves = whole_century_until(:trouble(1994)) + [take_up(:valve, :rust, 5)]
  game = replay(works, whole_century())
  late = [47, 48].map(turn => with_valve(game.lore.turns[turn].deeds[0]))
  expect deed_year(replay(works, moves).turn()) == 1994
  expect forecasts_after(moves + late) == [(1999, :open)]
}

// The usual term, in whose last turn the clamp forecasts the knocking for 1913, and then a note.
fn handing_down(line: Text) -> List<Move> {
  first_term()[..4] + [take_up(:clamp, :knocking, 5), meet(:clamp), hand_over([line, "b", "c"])]
}

test "a stated theory reaches the successor with its forecasts, and its line earns nothing" {
  moves = handing_down("clamping the leak  brings the knocking after 5 years!")
  game = replay(works, moves)
  expect game.gauges.goodwill == 13 and game.stakes.held == [theory(:clamp, :knocking, 5)]

  later = moves + [meet(:clamp), meet(:well)]
  expect forecasts_after(later) == [(1913, :came_true), (1915, :open)]
  expect goodwill_over(later).last() == 12
}

test "a theory that isn't stated is lost with its forecasts, even if it's taken up again at once" {
  moves = handing_down("I think clamping the leak  brings the knocking after 5 years!")
  game = replay(works, moves)
  expect game.gauges.goodwill == 13 and game.stakes.held.is_empty()

  later = moves + [take_up(:clamp, :knocking, 5), meet(:clamp), meet(:well)]
  expect forecasts_after(later) == [(1913, :lapsed), (1915, :open)]
  expect goodwill_over(later).last() == 10
}

test "a note hands down a theory that its writer never held, once, but not in an older century" (
  edition: Edition,
) {
  line = "Making ice brings eels after 9 years."
  moves = first_term() + [take_up(:bell, :eels, 7), hand_over([line, "b", line.upper_ascii()])]
  expected: List<Theory> = if edition == :fourth { [theory(:ice, :eels, 9)] } else { [] }
  expect replay(works, moves, edition: edition).stakes.held == expected
}

// The rules as the owner gave them, in sentences and years. It shares no code with `Stakes`.
data Model { held: List<Text> = [], open: List<(Text, Int)> = [] }

fn Model.lose(edit self, sentence: Str) {
  @held.retain(other => other != sentence)
  @open.retain(((other, _)) => other != sentence)
}

fn Model.live_through(edit self, turn: Turn, year: Int) -> Int {
  for sentence in @held {
    is_done = turn.deeds.any(deed => sentence.lower_ascii().starts_with(phrases.doing(deed)))
    wait =
      [5, 7, 9].first_where(years => sentence.contains("{years}")) else panic("it has no delay")
    if is_done and year + wait <= 1999 { @open.push((sentence, year + wait)) }
  }

  var goodwill = 0
  for (sentence, _) in @open.filter(((_, due)) => due == year + 1) {
    has_shown = turn.signs.any(sign => sentence.contains("brings {phrases.noun(sign)} after"))
    goodwill += if has_shown { 2 } else { -2 }
    if not has_shown { @lose(sentence) }
  }

  @open.retain(((_, due)) => due != year + 1)
  goodwill
}

test "the theories, the forecasts and the gauges agree with a plain model" (number: u16) {
  var game = Century(number), model = Model {}
  for move in theorizing_century(number) {
    before = copy game
    expect game.play(move)
    match move {
      :take_up(taken) => model.held.push(phrases.sentence(taken))
      :withdraw(doubted) => model.lose(phrases.sentence(doubted))
      :hand_over(note) => {
        for sentence in model.held.filter(held => not note.lines.has(held)) { model.lose(sentence) }
        for line in note.lines {
          if line != "No." and not model.held.has(line) { model.held.push(line) }
        }

        expect game.gauges == before.gauges
      }
      :meet(given) => {
        turn = game.lore.turns[before.turn()]
        var effect = given.cost(turn.trouble, before.lore.handbook())
          .plus(before.gauges.upkeep())
          .plus(events.effect_of(turn.signs))
        effect.goodwill += model.live_through(turn, 1900 + 2 * before.turn())
        expect game.gauges == before.gauges.after(effect)
      }
      :drop(_) | :analyze(_) => {}
    }

    open = game.stakes.forecasts
      .filter(forecast => forecast.outcome == :open)
      .map(forecast => (phrases.sentence(forecast.theory), sign_year(forecast.due())))
    expect open.sorted() == model.open.sorted()
    expect game.stakes.held.map(phrases.sentence).sorted() == model.held.sorted()
  }
}

// If this fails, a saved game with theories no longer replays as it was played.
test "a hundred recorded centuries with theories replay as they were played" {
  var record = "", outcomes = Set<Text>()
  for number in 99..=9999 by 100 {
    game = replay(number, theorizing_century(number))
    Gauges { water, money, goodwill, people } = game.gauges
    record.add("{water} {money} {goodwill} {people}\n")
    for forecast in game.stakes.forecasts {
      record.add("{phrases.sentence(forecast.theory)} {forecast.made} {forecast.outcome.name}\n")
      outcomes.add(forecast.outcome.name)
    }
  }

  expect outcomes.size == 3 and not outcomes.has("open")
  expect fingerprint(record) == "f9fd4a048e207176"
}
