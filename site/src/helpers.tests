// A game on works no. 2 that's been worked out by hand, for the tests to share. There,
//
//     the clamp brings the knocking after 2 turns    the valve brings brown water after 2
//     the books bring the flood after 4              eels come by themselves every 7
//     oatmeal brings the fountain after 3            the pumps bring sweet water after 4
//     the valve brings a full tower after 4
import codec
import json
import sha256
import test_tabs { BoundingBox, BrowserTab, css, open_tab, wait }
import ./century { Century, Move }
import ./editions { Edition, latest_edition }
import ./events { Deed, Sign }
import ./notes { Note }
import ./orders { Orders }
import ./phrases
import ./plumbing { Delay, Plumbing }
import ./saving { Save }
import ./theories { Theory }
import ./works_numbers { WorksNumber }

pub const works = 2

pub fn meet(response: Deed) -> Move { :meet(Orders { response }) }

pub fn with_valve(response: Deed) -> Move { :meet(Orders { response, turns_valve: true }) }

pub fn hand_over(lines: List<Text>) -> Move {
  :hand_over(Note.from(lines) else panic("those lines aren't a note"))
}

// A theory whose delay is given in years, as a keeper would give it.
pub fn theory(deed: Deed, sign: Sign, years: Int) -> Theory {
  Theory { deed, sign, delay: Delay.of(years / 2) else panic("no pipe takes that long") }
}

pub fn take_up(deed: Deed, sign: Sign, years: Int) -> Move { :take_up(theory(deed, sign, years)) }

// The signs that follow are eels, nothing, brown water, nothing and a full tower.
pub fn first_term() -> List<Move> {
  [
    :meet(Orders { response: :bell, turns_valve: true }),
    meet(:lunch),
    meet(:pumps),
    meet(:ration),
    meet(:clamp),
  ]
}

// Plays a century to its end, and gives the moves that were made. The rules have to accept each of
// the keepers' moves, unless they're only guessing.
fn play_out(
  take game: Century,
  next_move: fn(Century) -> Move,
  is_guessing: Bool = false,
) -> List<Move> {
  var moves = List<Move>()
  while game.phase() != :ended {
    move = next_move(game)
    if game.play(move) { moves.push(move) } else { expect is_guessing }
  }

  moves
}

// The keepers try whatever each throw of the dice suggests.
fn play_by_dice(number: Int, edition: Edition, next_move: fn(Century, Int) -> Move) -> List<Move> {
  var dice = number
  play_out(Century(number, edition: edition), game => {
    dice = (dice * 75 + 74) % 65_537
    next_move(game, dice)
  }, is_guessing: true)
}

// After the first term, every keeper takes the middle response and leaves the valve alone.
// `opening` can have the first keeper do more, or leave another note.
pub fn whole_century(opening: List<Move> = first_term()) -> List<Move> {
  rest = play_out(century.replay(works, opening), game => {
    if game.phase() is :trouble(trouble) { return meet(trouble.responses()[1]) }
    hand_over(["Keeper {game.keeper()} was here.", "Always ration the town.", "Bye."])
  })

  opening + rest
}

// After any opening moves, every keeper takes the first, second or third response in each turn,
// leaves the valve alone, and leaves "a", "b" and "c".
pub fn steady_century(number: Int, response: Int, opening: List<Move> = []) -> List<Move> {
  rest = play_out(century.replay(number, opening), game => {
    :trouble(trouble) = game.phase() else return hand_over(["a", "b", "c"])
    meet(trouble.responses()[response - 1])
  })

  opening + rest
}

// Every keeper turns the valve and takes the first response, and leaves "a", "b" and "c". They may
// also test the handbook's first custom in each turn, or drop the valve's whenever they can.
pub fn valve_century(number: Int, holds_trials: Bool = false, drops: Bool = false) -> List<Move> {
  play_out(Century(number), game => {
    if drops and game.lore.custom_about(:valve) is some(custom) and game.can_drop(custom) {
      return :drop(:valve)
    }

    :trouble(trouble) = game.phase() else return hand_over(["a", "b", "c"])
    trial = if holds_trials { game.lore.handbook().first()?.belief.deed } else { none }
    :meet(Orders { response: trouble.responses()[0], turns_valve: true, trial })
  })
}

// A whole century on any works, whose keepers turn the valve, hold trials, drop and preserve
// customs, and send for the analyst. The recorded games depend on every choice that's made here.
pub fn busy_century(number: Int, edition: Edition = latest_edition) -> List<Move> {
  play_by_dice(number, edition, busy_move)
}

fn busy_move(game: Century, dice: Int) -> Move {
  belief = game.lore.handbook().get(dice / 8 % 7)?.belief
  if dice % 8 == 0 and belief is some(picked) { return :drop(picked.deed) }
  if dice % 8 <= 2 { return :analyze(Sign.all[dice / 8 % 7]) }
  :trouble(trouble) = game.phase() else return hand_over([
    "Keeper {game.keeper()}",
    belief.map(phrases.rule) else "Nothing",
    "Bye.",
  ])

  :meet(Orders {
    response: trouble.responses()[dice / 64 % 3],
    turns_valve: dice / 256 % 4 == 0,
    trial: if dice % 8 == 3 { belief?.deed } else { none },
  })
}

// A whole century whose keepers take up, withdraw and hand down theories, both right and wrong.
// A record depends on every choice that's made here too.
pub fn theorizing_century(number: Int) -> List<Move> {
  play_by_dice(number, latest_edition, (game, dice) => {
    theorizing_move(game, dice, guess(number, dice / 8))
  })
}

fn guess(number: Int, dice: Int) -> Theory {
  sign = Sign.all[dice % 7]
  wild = theory(if dice % 2 == 0 { :valve } else { Deed.all[dice % 13] }, sign, 5 + 2 * (dice % 3))
  :pipe(deed, delay) = Plumbing(number).law(sign) else return wild
  if dice % 5 < 2 { Theory { deed, sign, delay } } else { wild }
}

fn theorizing_move(game: Century, dice: Int, guessed: Theory) -> Move {
  held = game.stakes.held
  if dice % 5 == 0 { return :take_up(guessed) }
  if dice % 23 == 0 and held.get(dice % 3) is some(doubted) { return :withdraw(doubted) }
  if game.phase() != :handover { return busy_move(game, dice) }

  lines =
    [held.get(0), held.get(2), some(guessed)].map(kept => kept.map(phrases.sentence) else "No.")
  hand_over([lines[0], lines[1], lines[2]])
}

// A point in a century, by its year. A decade ends at one keeper's desk, and the next keeper's
// arrival is in the same year.
pub type Stop = arrival(Int) | trouble(Int) | desk(Int) | ending

// The moves that lead to the stop.
pub fn moves_until(stop: Stop, moves: [Move]) -> List<Move> {
  (turns, notes_left) = match stop {
    :arrival(year) | :trouble(year) => ((year - 1900) / 2, (year - 1900) / 10)
    :desk(year) => ((year - 1900) / 2, (year - 1910) / 10)
    :ending => (50, 10)
  }

  for size in 0..=moves.size {
    made = moves[..size]
    if made.count(move => move is :meet(_)) == turns
        and made.count(move => move is :hand_over(_)) == notes_left {
      return made
    }
  }

  panic("the moves don't reach that stop")
}

pub fn whole_century_until(stop: Stop) -> List<Move> { moves_until(stop, whole_century()) }

test "a stop is reached by just the moves that lead to it" {
  stops: List<Stop> = [
    :arrival(1900), :trouble(1906), :desk(1910), :arrival(1910), :trouble(1994), :desk(2000),
    :ending,
  ]
  expect stops.map(stop => whole_century_until(stop).size) == [0, 3, 5, 6, 56, 59, 60]
}

// Stands for a record that's too long to write out in a test.
pub fn fingerprint(record: Str) -> Text { codec.hex(sha256.sha256(record)[..8]) }

// What the browser holds for a game that has these moves.
pub fn save_of(
  moves: List<Move>,
  number: WorksNumber = works,
  edition: Edition = latest_edition,
) -> Text {
  json.encode(Save { works: number, moves, edition })
}

// Opens the page on a saved game that has these moves.
pub fn open_game(
  moves: List<Move>,
  number: WorksNumber = works,
  edition: Edition = latest_edition,
) -> BrowserTab {
  tab = open_tab("/")
  tab.store(:local, "century", save_of(moves, number: number, edition: edition))
  tab.reload()
  if tab.is_visible("Take the keys") { tab.click("Take the keys") }
  tab
}

// The moves that are in the browser's storage.
pub fn saved_moves(tab: BrowserTab) -> List<Move> {
  json.decode<Save>(tab.stored(:local, "century") else panic("nothing is saved")).moves
}

// Meets the year's trouble, and waits until the page will take another order.
pub fn choose(tab: BrowserTab, deed: Deed) {
  tab.click(css("#response-{deed.name}"))
  wait(1s)
}

// Meets the year's trouble with its first response, whatever that is.
pub fn decide(tab: BrowserTab) {
  tab.click(css(".response:first-child"))
  wait(1s)
}

// What's in the fields of the keeper's own note.
pub fn draft_lines(tab: BrowserTab) -> List<Text> {
  [1, 2, 3].map(line => tab.value("Line {line}"))
}

pub const three_words: List<Text> = ["one", "two", "three"]

pub fn write_note(tab: BrowserTab, lines: [Text]) {
  for position, line in lines { tab.type("Line {position + 1}", line) }
}

// Picks a theory's parts, without taking it up.
pub fn put_together(tab: BrowserTab, wanted: Theory) {
  if not tab.is_visible("Take it up") { tab.click("Put one together") }
  tab.type("Deed", wanted.deed.name)
  tab.type("Sign", wanted.sign.name)
  tab.type("Delay", "{2 * wanted.delay + 1} years")
}

// The figures for water, money, goodwill and the town.
pub fn readings(tab: BrowserTab) -> List<Text> { tab.texts(css(".gauges dd")) }

// How far down the page is scrolled.
pub fn scrolled(tab: BrowserTab) -> F64 { -tab.bounding_box(css("html")).y }

// Whether all of one box lies in another, to the nearest pixel.
pub fn lies_in(inner: BoundingBox, outer: BoundingBox) -> Bool {
  inner.x > outer.x - 1.0
    and inner.y > outer.y - 1.0
    and inner.x + inner.width < outer.x + outer.width + 1.0
    and inner.y + inner.height < outer.y + outer.height + 1.0
}

// All that's in view in a window of this size.
pub fn window_of(width: Int, height: Int) -> BoundingBox {
  BoundingBox { x: 0.0, y: 0.0, width: F64(width), height: F64(height) }
}

// Presses wherever the pointer is, whatever has come under it.
pub fn press_pointer(tab: BrowserTab) {
  tab.pointer_down()
  tab.pointer_up()
}

// The row that's chosen in the ending's family tree.
pub const chosen_row = css("[role=treeitem][aria-selected=true]")
