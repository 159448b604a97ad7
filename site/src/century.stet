// One game, from the first keeper to the last. Only `play` changes it. This is the one module that
// can see the plumbing before the ending.
part promises
part secrecy

import json { Json }
import random
import ./calendar { keeper_at, keeper_count, turn_count, turns_per_keeper }
import ./customs { Custom, price_of }
import ./editions { Edition, latest_edition }
import ./events { Deed, Sign, Trouble, Turn }
import ./gauges { Effect, Gauges, is_settled, top_level }
import ./lore { Lore, after_handover, has_watched, keeps_history }
import ./notes { Note }
import ./orders { Orders, is_as_ordered, penalty }
import ./plumbing { Law, Plumbing, is_due }
import ./theories {
  Forecast, Stakes, Theory, has_followed, is_fair, keeps_record, only_lapses, payout,
}

// The staff are this much warmer to a new keeper for each of their customs that the note preserves.
pub const thanks_for_a_line = 2

pub type Move =
  | meet(Orders)
  | drop(Deed)
  | analyze(Sign)
  | hand_over(Note)
  | take_up(Theory)
  | withdraw(Theory)

pub Move is Json

pub type Phase = trouble(Trouble) | handover | ended

// A sign that a keeper sent to the analyst, and the turn in which it showed.
pub data Sample { sign: Sign, turn: Size }

// What the analyst says of a sample: how often it comes by itself, or the turn that caused it.
pub type Finding = recurs(Sample, period: Int) | dated(Sample, caused: Int)

// From the first year to the last, a sign shows exactly when its law says that it does.
spec fn obeys(turns: [Turn], plumbing: Plumbing) -> Bool {
  every at, turn in turns {
    every sign: Sign {
      turn.signs.has(sign) == is_due(plumbing.law(sign), turns, at)
    }
  }
}

// `notes` begins with the founder's, so each keeper received the note that has their own number.
pub type Century {
  plumbing: Plumbing,
  troubles: List<Trouble>,
  pub readonly lore: Lore,
  pub readonly notes: List<Note>,
  pub readonly gauges: Gauges = Gauges {},
  pub readonly samples: List<Sample> = [],
  pub readonly stakes: Stakes = Stakes(),
}
  claim obeys(@lore.turns, @plumbing)
  claim @troubles.size == turn_count
  // Nobody takes a turn before the keeper ahead of them has left a note, or leaves one early.
  claim 1 <= @notes.size <= keeper_count + 1 and @lore.turns.size <= turn_count
  claim (@notes.size - 1) * turns_per_keeper <= @lore.turns.size <= @notes.size * turns_per_keeper
  // The analyst is sent only signs that showed, and no more than one in each term.
  claim every sample in @samples {
    sample.turn < @lore.turns.size and @lore.turns[sample.turn].signs.has(sample.sign)
  }
  claim every later, sample in @samples {
    every earlier in 0..later { @samples[earlier].turn / 5 != sample.turn / 5 }
  }
  claim every forecast in @stakes.forecasts { is_fair(forecast, @lore.turns) }
  // A century from before theories has none.
  claim @lore.edition == :fourth or (@stakes.held.is_empty() and @stakes.forecasts.is_empty())
  // No move changes a law, or rewrites what has happened. That goes for any that's added later too.
  claim every method {
    identical(@plumbing, old @plumbing) and @troubles == old @troubles
  }
  claim every method { keeps_history(old @lore, @lore) }
  claim every method { keeps_record(old @stakes, @stakes) }
  claim every method {
    @notes.size >= old @notes.size and @notes[..old @notes.size] == old @notes
  }

// A keeper who has found a real pipe never loses by it.
pub proof fn a_right_theory_never_fails(game: Century, forecast: Forecast) {
  require game.stakes.forecasts.has(forecast)
  require game.plumbing.law(forecast.theory.sign)
    == :pipe(forecast.theory.deed, forecast.theory.delay)

  claim forecast.outcome != :failed
}

// What the diggers find in 2000. The ending is drawn from this.
pub type Dig {
  pub readonly plumbing: Plumbing,
  pub readonly lore: Lore,
  pub readonly notes: List<Note>,
  pub readonly gauges: Gauges,
  pub readonly forecasts: List<Forecast>,
}
  claim obeys(@lore.turns, @plumbing)

pub fn Century.new(works: Int, edition: Edition = latest_edition) -> Century {
  claim result.plumbing == Plumbing(works) and result.lore.edition == edition

  Century {
    plumbing: Plumbing(works),
    troubles: draw_troubles(works),
    lore: Lore(edition: edition),
    notes: [notes.founders_note()],
  }
}

// Each keeper meets every kind of trouble, and one kind twice.
fn draw_troubles(works: Int) -> List<Trouble> {
  var rng = random.stream(works, 1), troubles = List<Trouble>()
  for _ in 0..keeper_count {
    var term = List.filled_by(Trouble.all.size, kind => Trouble.all[kind])
    term.push(term[rng.below(term.size)])
    rng.shuffle(edit term)
    troubles.append(term)
  }

  troubles
}

// The number of the keeper who's in office. Once the century has ended, it's `keeper_count`.
pub fn Century.keeper(self) -> Int { @notes.size - 1 }

pub fn Century.turn(self) -> Int { @lore.turns.size }

pub fn Century.inherited_note(self) -> Note {
  claim result == @notes.last()

  @notes[@keeper()]
}

pub fn Century.phase(self) -> Phase {
  // There are ten keepers, and each takes five turns and then leaves a note.
  claim (result == :ended) == (@notes.size == 11)
  claim (result == :handover) == (@notes.size < 11 and @lore.turns.size == 5 * @notes.size)

  if @keeper() == keeper_count { return :ended }
  if keeper_at(@turn()) > @keeper() { return :handover }
  :trouble(@troubles[@turn()])
}

pub fn Century.dig_up(self) -> Dig? {
  claim (result is not none) == (@turn() == 50 and @notes.size == 11)
  claim if result is some(dig) {
    dig.plumbing == @plumbing
      and dig.lore == @lore
      and dig.notes == @notes
      and dig.gauges == @gauges
      and dig.forecasts == @stakes.forecasts
  }

  if @phase() != :ended { return none }
  Dig {
    plumbing: @plumbing,
    lore: @lore,
    notes: @notes,
    gauges: @gauges,
    forecasts: @stakes.forecasts,
  }
}

// Makes a move if the rules allow it now, and returns whether they did. promises.stet has all that
// each move promises.
pub fn Century.play(edit self, move: Move) -> Bool {
  claim if not result { identical(self, old self) }
  claim match move {
    :meet(given) => promise_of_meet(given, old self, self, result)
    :drop(deed) => promise_of_drop(deed, old self, self, result)
    :analyze(sign) => promise_of_analyze(sign, old self, self, result)
    :hand_over(note) => promise_of_hand_over(note, old self, self, result)
    :take_up(theory) => promise_of_take_up(theory, old self, self, result)
    :withdraw(theory) => promise_of_withdraw(theory, old self, self, result)
  }

  match move {
    :meet(given) => @meet(given)
    :drop(deed) => @drop(deed)
    :analyze(sign) => @analyze(sign)
    :hand_over(note) => @hand_over(note)
    :take_up(theory) => @take_up(theory)
    :withdraw(theory) => @withdraw(theory)
  }
}

fn Century.meet(edit self, given: Orders) -> Bool {
  :trouble(trouble) = @phase() else return false
  if given.response.trouble != trouble { return false }
  if given.trial is some(deed) and @lore.custom_about(deed) is none { return false }

  handbook = @lore.handbook()
  signs = @plumbing.signs_after(@lore.turns)
  effect = given.cost(trouble, handbook).plus(@gauges.upkeep()).plus(events.effect_of(signs))
  turn = Turn { ..given.carried_out(trouble, handbook), signs }

  // The orders are priced before the signs show, which makes no difference to what was defied.
  prove handbook.sum(custom => penalty(custom, turn))
    == handbook.sum(custom => penalty(custom, given.carried_out(trouble, handbook)))
  winnings = @stakes.follow(turn, @turn())
  @gauges = @gauges.after(effect.plus(Effect { goodwill: winnings }))
  @lore.witness(turn)
  true
}

// Unlike an order, dropping a custom is never forced on a keeper, so it has to be paid for in full.
pub fn Century.can_drop(self, custom: Custom) -> Bool {
  @phase() != :ended and @gauges.goodwill >= custom.stage().price
}

fn Century.drop(edit self, deed: Deed) -> Bool {
  custom = @lore.custom_about(deed) else return false
  if not @can_drop(custom) { return false }

  @gauges.goodwill -= custom.stage().price
  @lore.drop(custom.id)
  true
}

fn Century.sample_of(self, keeper: Int) -> Sample? {
  @samples.first_where(sample => keeper_at(sample.turn) == keeper)
}

// Each keeper may have one sign analyzed, while it's fresh.
pub fn Century.can_analyze(self, sign: Sign) -> Bool {
  latest = @lore.turns.last() else return false
  latest.signs.has(sign) and keeper_at(@turn() - 1) == @keeper() and @sample_of(@keeper()) is none
}

fn Century.analyze(edit self, sign: Sign) -> Bool {
  if not @can_analyze(sign) { return false }
  @samples.push(Sample { sign, turn: @turn() - 1 })
  true
}

// The present keeper's finding, if they've asked for one.
pub fn Century.finding(self) -> Finding? {
  claim (result is not none) == any sample in @samples { sample.turn / 5 == @keeper() }

  // The analyst is never wrong.
  claim if result is some(:recurs(sample, period)) {
    @samples.has(sample) and @plumbing.law(sample.sign) is :siphon(truth) and period == truth
  }

  claim if result is some(:dated(sample, caused)) {
    @samples.has(sample)
      and @plumbing.law(sample.sign) is :pipe(cause, delay)
      and caused + delay == sample.turn
      and caused >= 0
      and @lore.turns[caused].deeds.has(cause)
  }

  sample = try @sample_of(@keeper())
  match @plumbing.law(sample.sign) {
    :siphon(period) => :recurs(sample, period)
    :pipe(_, delay) => :dated(sample, sample.turn - delay)
  }
}

pub fn Century.can_take_up(self, theory: Theory) -> Bool {
  @lore.edition.has_theories() and @phase() != :ended and @stakes.has_room_for(theory)
}

fn Century.take_up(edit self, theory: Theory) -> Bool {
  if not @can_take_up(theory) { return false }
  @stakes.take_up(theory)
  true
}

fn Century.withdraw(edit self, theory: Theory) -> Bool {
  if @phase() == :ended or not @stakes.held.has(theory) { return false }
  @stakes.withdraw(theory)
  true
}

// The deeds whose customs these lines would preserve.
pub fn Century.preserved_by(self, lines: [Text]) -> List<Deed> {
  claim every custom in @lore.customs {
    if custom.fate == :standing {
      result.has(custom.belief.deed) == is_stated(custom, lines, @lore.edition)
    }
  }

  claim result.size == @lore.handbook().count(custom => is_stated(custom, lines, @lore.edition))

  // A deed stands for its custom, since it has only one.
  prove every one in @lore.handbook() {
    every other in @lore.handbook() { one.belief.deed != other.belief.deed or one == other }
  }

  @lore.handbook()
    .filter(custom => lines.any(line => notes.states(line, custom.belief, @lore.edition)))
    .map(custom => custom.belief.deed)
}

fn Century.hand_over(edit self, note: Note) -> Bool {
  if @phase() != :handover { return false }

  written = @preserved_by(note.lines)
  @gauges.goodwill = min(top_level, @gauges.goodwill + thanks_for_a_line * written.size)
  @lore.change_keeper(written, @keeper() + 1)
  @stakes.hold_only(notes.handed_down(note.lines, @lore.edition))
  @notes.push(note)
  true
}

// The century that these moves make. A move that the rules refuse is skipped.
pub fn replay(works: Int, moves: [Move], edition: Edition = latest_edition) -> Century {
  claim result.plumbing == Plumbing(works) and result.lore.edition == edition

  var century = Century(works, edition: edition)
  for move in moves { _ = century.play(move) }
  century
}
