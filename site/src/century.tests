import ./helpers {
  busy_century, fingerprint, first_term, hand_over, meet, whole_century, whole_century_until, works,
}
import ./phrases

fn rules(game: Century) -> List<Text> {
  game.lore.handbook().map(custom => phrases.rule(custom.belief))
}

// Digs up the works at any point, as only a test can.
pub fn dig_after(moves: [Move]) -> Dig {
  game = replay(works, moves)
  Dig {
    plumbing: game.plumbing,
    lore: game.lore,
    notes: game.notes,
    gauges: game.gauges,
    forecasts: game.stakes.forecasts,
  }
}

test "the first term comes out as it was worked by hand" {
  game = replay(works, first_term())
  expect game.lore.turns.map(turn => turn.signs) == [[:eels], [], [:rust], [], [:brimming]]
  expect game.gauges == Gauges { water: 15, money: 10, goodwill: 13, people: 5100 }
  expect game.lore.customs.map(custom => custom.confirmations) == [5, 1, 2, 1, 1]
  expect game.phase() == :handover
    and rules(game) == [
      "Do not touch the valve.",
      "Always serve a long lunch.",
      "Never drive the pumps.",
      "Always ration the town.",
      "Always clamp the leak.",
    ]
}

test "moves that are out of turn are refused" {
  var game = Century(works)
  expect not game.play(meet(:clamp)) and not game.play(meet(:valve))
  expect not game.play(:meet(Orders { response: :bell, trial: :ice }))
  expect not game.play(:drop(:bell)) and not game.play(:analyze(:eels))
  expect not game.play(hand_over(["a", "b", "c"]))

  var finished_term = replay(works, first_term())
  expect not finished_term.play(meet(:clamp))
}

test "a pipe's answer reaches the next keeper" {
  game = replay(works, first_term() + [hand_over(["a", "b", "c"]), meet(:relay), meet(:well)])
  expect game.lore.turns[6].signs == [:knocking, :sweetness]
}

test "a note is thanked once for each standing custom that it states" {
  lines: List<Text> = ["Never drive the pumps.", "never drive the pumps", "Never open the books."]
  expect replay(works, first_term() + [hand_over(lines)]).gauges.goodwill == 15
}

test "a custom outlives its witness only in a note" {
  second_term = [Deed.clamp, :well, :relay, :lunch, :ice].map(meet)
  moves = first_term() + [hand_over(["a", "b", "c"])] + second_term
  rule = "Always clamp the leak."
  expect rules(replay(works, moves)).has(rule)
  expect not rules(replay(works, moves + [hand_over(["a", "b", "c"])])).has(rule)
  expect rules(replay(works, moves + [hand_over(["a", rule, "c"])])).has(rule)
}

test "dropping a custom costs its price, and is refused to a keeper who can't pay" {
  var game = replay(works, first_term())
  expect game.play(:drop(:pumps)) and game.gauges.goodwill == 11
  expect not game.play(:drop(:pumps)) and game.lore.customs[2].fate == :dropped
  game.gauges.goodwill = 3
  expect not game.play(:drop(:valve))
  game.gauges.goodwill = 4
  expect game.play(:drop(:valve)) and game.gauges.goodwill == 0
}

test "a keeper has one analysis, of a sign that has just shown in their own term" {
  var game = replay(works, first_term()[..3])
  expect not game.play(:analyze(:eels)) and game.play(:analyze(:rust))
  expect game.play(meet(:ration)) and game.play(meet(:clamp)) and not game.can_analyze(:brimming)

  expect replay(works, first_term()).can_analyze(:brimming)
  expect not replay(works, first_term() + [hand_over(["a", "b", "c"])]).can_analyze(:brimming)
}

test "the works can't be dug up until the last note has been left" {
  expect replay(works, whole_century_until(:desk(2000))).dig_up() is none
  expect replay(works, whole_century()).dig_up()?.plumbing == Plumbing(works)
}

test "a century is fifty turns and ten handovers, and then nothing more can be done" (move: Move) {
  var game = replay(works, whole_century())
  expect game.phase() == :ended and game.turn() == 50 and game.notes.size == 11
  expect not game.play(move)
}

test "whatever has been tried, there's a move that carries the century on" (
  number: u16,
  attempts: List<Move>,
) {
  var game = Century(number)
  for step in 0..60 {
    if attempts.get(step) is some(attempt) { _ = game.play(attempt) }
    match game.phase() {
      :trouble(trouble) => expect game.play(meet(trouble.responses()[step % 3]))
      :handover => expect game.play(hand_over(["a", "b", "c"]))
      :ended => break
    }
  }

  expect game.phase() == :ended
}

// If any of the tests from here on fails, a saved game no longer replays as it was played.
test "every works number keeps its troubles, and each keeper meets all four kinds" {
  var record = ""
  for number in 1..=9999 {
    troubles = Century(number).troubles
    expect troubles.size == 50 and troubles.chunks(5).all(term => Set.of(term).size == 4)
    for trouble in troubles { record.add(trouble.name[..2]) }
  }

  expect fingerprint(record) == "a20296523aa8689b"
}

// These keepers copy the handbook's words, and hold no theories, so the later editions play as the
// second did.
table recorded_in(edition: Edition) -> Str {
  :first  => "1ba2961bcfdb57ca"
  :second => "332318e058e040e5"
  :third  => "332318e058e040e5"
  :fourth => "332318e058e040e5"
}

test "a hundred recorded centuries of each edition replay as they were played" {
  edition = Edition.all[each(0..Edition.all.size)]
  var record = "", fates = Set<Text>()
  for number in 99..=9999 by 100 {
    moves = busy_century(number, edition: edition)
    var game = Century(number, edition: edition)
    for move in moves {
      expect game.play(move)
      Gauges { water, money, goodwill, people } = game.gauges
      record.add("{water} {money} {goodwill} {people}\n")
    }

    expect game == replay(number, moves, edition: edition)
    for turn in game.lore.turns {
      for deed in turn.deeds { record.add("{deed.name} ") }
      for sign in turn.signs { record.add("{sign.name} ") }
    }

    for custom in game.lore.customs {
      record.add("{custom.belief.deed.name} {phrases.supposed_effect(custom.belief)} ")
      record.add("{custom.born} {custom.until} {custom.witness} {custom.fate.name} ")
      record.add("{custom.confirmations} {custom.failures}\n")
      fates.add(custom.fate.name)
    }
  }

  expect fates.size == 4
  expect fingerprint(record) == recorded_in(edition)
}
