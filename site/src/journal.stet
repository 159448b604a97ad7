// What a keeper can learn in their own term, put into sentences. None of it reaches the next keeper
// unless it's written in the note.
import ./calendar { deed_year, first_turn_of, sign_year, years_between }
import ./century { Century }
import ./customs { Custom, confidence, stage_at }
import ./events { Sign, Turn }
import ./phrases { doing, listed, noun, rule }
import ./plumbing { Delay }
import ./stories { staff_name }
import ./theories { Forecast, Theory }

pub data Entry { key turn: Int, deeds: Text, signs: List<Sign> }

pub fn logbook(game: Century) -> List<Entry> {
  claim every entry in result { entry.turn >= first_turn_of(game.keeper()) }

  var entries = List<Entry>()
  for turn in first_turn_of(game.keeper())..game.turn() {
    past = game.lore.turns[turn]
    deeds = listed(past.deeds.map(deed => Text(phrases.done(deed))))
    entries.push(Entry { turn, deeds: "I {deeds}.", signs: past.signs })
  }

  entries
}

// The analyst is never wrong, but gives only a year. The deed has to be looked up or remembered.
pub fn finding(game: Century) -> Text? {
  match try game.finding() {
    :recurs(sample, period) =>
      "Analyst: expect {noun(sample.sign)} every {years_between(period)} years, whatever you do."
    :dated(sample, caused) =>
      "Analyst: whatever brought {noun(sample.sign)} in {sign_year(sample.turn)} was done in "
        + "{deed_year(caused)}."
  }
}

// Whether the analyst's finding leaves room for the theory. A sign has one law, so what she found
// of one showing holds for the others.
fn fits_finding(game: Century, theory: Theory) -> Bool {
  match game.finding() {
    some(:recurs(sample, _)) => sample.sign != theory.sign
    some(:dated(sample, caused)) =>
      sample.sign != theory.sign or sample.turn - caused == theory.delay
    none => true
  }
}

// The theories that would put a turn's sign down to one of this keeper's own deeds.
pub fn explanations(game: Century, sign: Sign, turn: Int) -> List<Theory> {
  // No offer gives away what an earlier keeper did.
  claim every theory in result {
    theory.sign == sign
      and 5 * game.keeper() <= turn - theory.delay < game.turn()
      and game.lore.turns[turn - theory.delay].deeds.has(theory.deed)
  }

  if not game.lore.edition.has_theories() { return [] }

  var offered = List<Theory>()
  for earlier in first_turn_of(game.keeper())..game.turn() {
    delay = Delay.of(turn - earlier) else continue
    offered += game.lore.turns[earlier].deeds.map(deed => Theory { deed, sign, delay })
  }

  offered.filter(theory => fits_finding(game, theory))
}

// A forecast that came with the note isn't among these. It's first heard of when it's settled.
pub fn open_forecasts(game: Century) -> List<Forecast> {
  claim every forecast: Forecast {
    result.has(forecast)
      == (game.stakes.forecasts.has(forecast)
        and forecast.outcome == :open
        and forecast.made / 5 == game.keeper())
  }

  game.stakes.forecasts.filter(
    forecast => forecast.outcome == :open and forecast.made >= first_turn_of(game.keeper())
  )
}

// The term's finding and deeds, each as a line that could go in the note.
pub fn worth_passing_on(game: Century) -> List<Text> {
  var lines = logbook(game).map(entry => "In {deed_year(entry.turn)} {entry.deeds}")
  if finding(game) is some(found) { lines.insert(0, found) }
  lines
}

// What the staff made of the latest turn.
pub fn gossip(game: Century) -> List<Text> {
  latest = game.lore.turns.last() else return []
  game.lore.customs
    .filter(custom => custom.until == game.turn())
    .filter_map(custom => remark(custom, latest))
}

fn remark(custom: Custom, latest: Turn) -> Text? {
  quoted = "“{rule(custom.belief)}”"
  if custom.until == custom.born + 1 {
    belief = "{doing(custom.belief.deed)} {phrases.supposed_effect(custom.belief)}"
    return "{staff_name(custom.witness)} is sure that {belief}. New custom: {quoted}"
  }

  if custom.fate == :disproved { return "Failed once too often, and given up: {quoted}" }

  // The latest mark is taken off again, to find the stage that the custom was at before.
  var confirmations = custom.confirmations, failures = custom.failures
  if custom.belief.is_confirmed_by(latest) { confirmations -= 1 }
  if custom.belief.is_failed_by(latest) { failures -= 1 }
  before = stage_at(confidence(confirmations, failures))
  now = custom.stage()
  if now.price > before.price { return "Hardened into a {now.name}: {quoted}" }
  if now.price < before.price { return "Shaken, and now only a {now.name}: {quoted}" }
  if latest.tested != custom.belief.deed { return none }
  "{if failures < custom.failures { "Failed" } else { "Passed" }} its trial: {quoted}"
}
