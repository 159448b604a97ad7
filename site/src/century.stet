// One game, from the first keeper to the last. Only `play` changes it. This is the one module that
// can see the plumbing before the ending.
part secrecy

import json { Json }
import random
import ./calendar { keeper_at, keeper_count, turn_count, turns_per_keeper }
import ./customs { Custom, price_of }
import ./editions { Edition, latest_edition }
import ./events { Deed, Sign, Trouble, Turn }
import ./gauges { Effect, Gauges, is_settled, top_level }
import ./lore { Lore, after_handover, has_watched, keeps_history }
import ./notes { Note }
import ./orders { Orders, is_as_ordered, penalty }
import ./plumbing { Law, Plumbing, is_due }
import ./theories {
  Forecast, Stakes, Theory, has_followed, is_fair, keeps_record, only_lapses, payout,
}

// The staff are this much warmer to a new keeper for each of their customs that the note preserves.
pub const thanks_for_a_line = 2

pub type Move =
  | meet(Orders)
  | drop(Deed)
  | analyze(Sign)
  | hand_over(Note)
  | take_up(Theory)
  | withdraw(Theory)

pub Move is Json

pub type Phase = trouble(Trouble) | handover | ended

// A sign that a keeper sent to the analyst, and the turn in which it showed.
pub data Sample { sign: Sign, turn: Size }

// What the analyst says of a sample: how often it comes by itself, or the turn that caused it.
pub type Finding = recurs(Sample, period: Int) | dated(Sample, caused: Int)

// From the first year to the last, a sign shows exactly when its law says that it does.
spec fn obeys(turns: [Turn], plumbing: Plumbing) -> Bool {
  every at, turn in turns {
    every sign: Sign {
      turn.signs.has(sign) == is_due(plumbing.law(sign), turns, at)
    }
  }
}

// `notes` begins with the founder's, so each keeper received the note that has their own number.
pub type Century {
  plumbing: Plumbing,
  troubles: List<Trouble>,
  pub readonly lore: Lore,
  pub readonly notes: List<Note>,
  pub readonly gauges: Gauges = Gauges {},
  pub readonly samples: List<Sample> = [],
  pub readonly stakes: Stakes = Stakes(),
}
  claim obeys(@lore.turns, @plumbing)
  claim @troubles.size == turn_count
  // Nobody takes a turn before the keeper ahead of them has left a note, or leaves one early.
  claim 1 <= @notes.size <= keeper_count + 1 and @lore.turns.size <= turn_count
  claim (@notes.size - 1) * turns_per_keeper <= @lore.turns.size <= @notes.size * turns_per_keeper
  // The analyst is sent only signs that showed, and no more than one in each term.
  claim every sample in @samples {
    sample.turn < @lore.turns.size and @lore.turns[sample.turn].signs.has(sample.sign)
  }
  claim every later, sample in @samples {
    every earlier in 0..later { @samples[earlier].turn / 5 != sample.turn / 5 }
  }
  claim every forecast in @stakes.forecasts { is_fair(forecast, @lore.turns) }
  // A century from before theories has none.
  claim @lore.edition == :fourth or (@stakes.held.is_empty() and @stakes.forecasts.is_empty())
  // No move changes a law, or rewrites what has happened. That goes for any that's added later too.
  claim every method {
    identical(@plumbing, old @plumbing) and @troubles == old @troubles
  }
  claim every method { keeps_history(old @lore, @lore) }
  claim every method { keeps_record(old @stakes, @stakes) }
  claim every method {
    @notes.size >= old @notes.size and @notes[..old @notes.size] == old @notes
  }

// A keeper who has found a real pipe never loses by it.
pub proof fn a_right_theory_never_fails(game: Century, forecast: Forecast) {
  require game.stakes.forecasts.has(forecast)
  require game.plumbing.law(forecast.theory.sign)
    == :pipe(forecast.theory.deed, forecast.theory.delay)

  claim forecast.outcome != :failed
}

// What the diggers find in 2000. The ending is drawn from this.
pub type Dig {
  pub readonly plumbing: Plumbing,
  pub readonly lore: Lore,
  pub readonly notes: List<Note>,
  pub readonly gauges: Gauges,
  pub readonly forecasts: List<Forecast>,
}
  claim obeys(@lore.turns, @plumbing)

pub fn Century.new(works: Int, edition: Edition = latest_edition) -> Century {
  claim result.plumbing == Plumbing(works) and result.lore.edition == edition

  Century {
    plumbing: Plumbing(works),
    troubles: draw_troubles(works),
    lore: Lore(edition: edition),
    notes: [notes.founders_note()],
  }
}

// Each keeper meets every kind of trouble, and one kind twice.
fn draw_troubles(works: Int) -> List<Trouble> {
  var rng = random.stream(works, 1), troubles = List<Trouble>()
  for _ in 0..keeper_count {
    var term = List.filled_by(Trouble.all.size, kind => Trouble.all[kind])
    term.push(term[rng.below(term.size)])
    rng.shuffle(edit term)
    troubles.append(term)
  }

  troubles
}

// The number of the keeper who's in office. Once the century has ended, it's `keeper_count`.
pub fn Century.keeper(self) -> Int { @notes.size - 1 }

pub fn Century.turn(self) -> Int { @lore.turns.size }

pub fn Century.inherited_note(self) -> Note {
  claim result == @notes.last()

  @notes[@keeper()]
}

pub fn Century.phase(self) -> Phase {
  // There are ten keepers, and each takes five turns and then leaves a note.
  claim (result == :ended) == (@notes.size == 11)
  claim (result == :handover) == (@notes.size < 11 and @lore.turns.size == 5 * @notes.size)

  if @keeper() == keeper_count { return :ended }
  if keeper_at(@turn()) > @keeper() { return :handover }
  :trouble(@troubles[@turn()])
}

pub fn Century.dig_up(self) -> Dig? {
  claim (result is not none) == (@turn() == 50 and @notes.size == 11)
  claim if result is some(dig) {
    dig.plumbing == @plumbing
      and dig.lore == @lore
      and dig.notes == @notes
      and dig.gauges == @gauges
      and dig.forecasts == @stakes.forecasts
  }

  if @phase() != :ended { return none }
  Dig {
    plumbing: @plumbing,
    lore: @lore,
    notes: @notes,
    gauges: @gauges,
    forecasts: @stakes.forecasts,
  }
}

// A turn costs its response, any trial's fee and each custom that it defies, and brings the
// springs, the rates, whatever its signs do and what its forecasts win or lose.
spec fn is_charged(
  before: Gauges,
  after: Gauges,
  response: Deed,
  turn: Turn,
  handbook: [Custom],
  winnings: Int,
) -> Bool {
  fee = if turn.tested is none { 0 } else { 2 }
  defiance = handbook.sum(custom => penalty(custom, turn))
  is_settled(
    before,
    after,
    response.water + turn.signs.sum(sign => sign.water) + 2 - before.people / 5000,
    response.money + turn.signs.sum(sign => sign.money) + 1 - fee,
    response.goodwill + turn.signs.sum(sign => sign.goodwill) - defiance + winnings,
  )
}

spec fn is_customary(deed: Deed?, customs: [Custom]) -> Bool {
  any custom in customs { custom.fate == :standing and custom.belief.deed == deed }
}

// Makes a move if the rules allow it now, and returns whether they did.
pub fn Century.play(edit self, move: Move) -> Bool {
  claim identical(@plumbing, old @plumbing)
  claim if not result { identical(self, old self) }
  claim @lore.turns.size >= old @lore.turns.size
  claim @lore.turns[..old @lore.turns.size] == old @lore.turns

  // No keeper is ever stuck, any standing custom can be tried, and what's recorded is what they
  // ordered.
  claim if move is :meet(given) {
    result
      == (old @phase() is :trouble(trouble)
        and given.response.trouble == trouble
        and (given.trial is none or is_customary(given.trial, old @lore.customs)))
  }

  claim if result and move is :meet(given) {
    @turn() == old @turn() + 1
      and @lore.turns[old @turn()].deeds.has(given.response)
      and @lore.turns[old @turn()].trouble == @troubles[old @turn()]
  }

  claim if move is :hand_over(note) {
    result == (old @phase() == :handover)
      and if result { @notes == old @notes + [note] and @inherited_note() == note }
  } else {
    @notes == old @notes
  }

  // The staff watch every turn. No other move adds a turn or a custom.
  claim if result and move is :meet(_) {
    has_watched(old @lore, @lore, @lore.turns[old @turn()])
  } else {
    @turn() == old @turn() and @lore.customs.size == old @lore.customs.size
  }

  claim if move is :analyze(_) { @lore == old @lore }

  claim if result and move is :drop(deed) {
    every id, custom in old @lore.customs {
      @lore.customs[id]
        == if custom.fate == :standing and custom.belief.deed == deed {
          Custom { ..custom, fate: :dropped }
        } else {
          custom
        }
    }
  }

  claim if result and move is :hand_over(note) {
    every id, custom in old @lore.customs {
      @lore.customs[id] == after_handover(
        custom,
        note.lines.any(line => notes.states(line, custom.belief, @lore.edition)),
        @keeper(),
      )
    }
  }

  // Orders and drops are paid for, and the analyst is free.
  claim if result and move is :meet(given) {
    is_as_ordered(@lore.turns[old @turn()], given, old @lore.handbook())
      and is_charged(
        old @gauges,
        @gauges,
        given.response,
        @lore.turns[old @turn()],
        old @lore.handbook(),
        (old @stakes.forecasts).sum(
          forecast => payout(forecast, @lore.turns[old @turn()], old @turn())
        ),
      )
  }

  claim if move is :drop(deed) and old @lore.custom_about(deed) is some(custom) {
    result == (old @phase() != :ended and old @gauges.goodwill >= price_of(custom))
      and if result {
        @gauges == Gauges { ..old @gauges, goodwill: old @gauges.goodwill - price_of(custom) }
      }
  }

  claim if result and move is :drop(deed) { is_customary(deed, old @lore.customs) }
  claim if move is :analyze(_) { @gauges == old @gauges }

  // A note earns 2 goodwill for each standing custom that it states, and moves no other gauge.
  claim if result and move is :hand_over(note) {
    stated = (old @lore.handbook()).count(
      custom => note.lines.any(line => notes.states(line, custom.belief, @lore.edition))
    )
    @gauges == Gauges { ..old @gauges, goodwill: min(20, old @gauges.goodwill + 2 * stated) }
  }

  // The analyst takes any sign of the keeper's own latest turn, if she's had none from them yet.
  claim if move is :analyze(sign) {
    result
      == (old @turn() > 5 * old @keeper()
        and @lore.turns[old @turn() - 1].signs.has(sign)
        and every sample in old @samples { sample.turn / 5 != old @keeper() })
  }

  // The analyst gets a sample only when she's asked, and it's the sign that she was asked about.
  claim if result and move is :analyze(sign) {
    @samples == old @samples + [Sample { sign, turn: @turn() - 1 }]
  } else {
    @samples == old @samples
  }

  // A keeper may change their theories for nothing, and the staff take no notice.
  claim if move is :take_up(_) | :withdraw(_) { @lore == old @lore and @gauges == old @gauges }

  claim if move is :take_up(theory) {
    result
        == (@lore.edition == :fourth
          and old @phase() != :ended
          and old @stakes.held.size < 3
          and not old @stakes.held.has(theory))
      and if result { @stakes.held == old @stakes.held + [theory] }
  }

  claim if move is :withdraw(theory) {
    result == (old @phase() != :ended and old @stakes.held.has(theory))
      and if result {
        @stakes.held == (old @stakes.held).filter(other => other != theory)
      }
  }

  claim if move is :drop(_) | :analyze(_) { @stakes == old @stakes }

  // The successor holds what the note states, whatever its writer held.
  claim if result and move is :hand_over(note) {
    every theory: Theory {
      @stakes.held.has(theory)
        == (@lore.edition == :fourth and any line in note.lines { notes.theory_in(line) == theory })
    }
  }

  // Only a turn makes or settles a forecast.
  claim if result and move is :meet(_) {
    has_followed(old @stakes, @stakes, @lore.turns[old @turn()], old @turn())
  } else {
    only_lapses(old @stakes, @stakes)
  }

  match move {
    :meet(given) => @meet(given)
    :drop(deed) => @drop(deed)
    :analyze(sign) => @analyze(sign)
    :hand_over(note) => @hand_over(note)
    :take_up(theory) => @take_up(theory)
    :withdraw(theory) => @withdraw(theory)
  }
}

fn Century.meet(edit self, given: Orders) -> Bool {
  :trouble(trouble) = @phase() else return false
  if given.response.trouble != trouble { return false }
  if given.trial is some(deed) and @lore.custom_about(deed) is none { return false }

  handbook = @lore.handbook()
  signs = @plumbing.signs_after(@lore.turns)
  effect = given.cost(trouble, handbook).plus(@gauges.upkeep()).plus(events.effect_of(signs))
  turn = Turn { ..given.carried_out(trouble, handbook), signs }

  // The orders are priced before the signs show, which makes no difference to what was defied.
  prove handbook.sum(custom => penalty(custom, turn))
    == handbook.sum(custom => penalty(custom, given.carried_out(trouble, handbook)))
  winnings = @stakes.follow(turn, @turn())
  @gauges = @gauges.after(effect.plus(Effect { goodwill: winnings }))
  @lore.witness(turn)
  true
}

// Unlike an order, dropping a custom is never forced on a keeper, so it has to be paid for in full.
pub fn Century.can_drop(self, custom: Custom) -> Bool {
  @phase() != :ended and @gauges.goodwill >= custom.stage().price
}

fn Century.drop(edit self, deed: Deed) -> Bool {
  custom = @lore.custom_about(deed) else return false
  if not @can_drop(custom) { return false }

  @gauges.goodwill -= custom.stage().price
  @lore.drop(custom.id)
  true
}

fn Century.sample_of(self, keeper: Int) -> Sample? {
  @samples.first_where(sample => keeper_at(sample.turn) == keeper)
}

// Each keeper may have one sign analyzed, while it's fresh.
pub fn Century.can_analyze(self, sign: Sign) -> Bool {
  latest = @lore.turns.last() else return false
  latest.signs.has(sign) and keeper_at(@turn() - 1) == @keeper() and @sample_of(@keeper()) is none
}

fn Century.analyze(edit self, sign: Sign) -> Bool {
  if not @can_analyze(sign) { return false }
  @samples.push(Sample { sign, turn: @turn() - 1 })
  true
}

// The present keeper's finding, if they've asked for one.
pub fn Century.finding(self) -> Finding? {
  claim (result is not none) == any sample in @samples { sample.turn / 5 == @keeper() }

  // The analyst is never wrong.
  claim if result is some(:recurs(sample, period)) {
    @samples.has(sample) and @plumbing.law(sample.sign) is :siphon(truth) and period == truth
  }

  claim if result is some(:dated(sample, caused)) {
    @samples.has(sample)
      and @plumbing.law(sample.sign) is :pipe(cause, delay)
      and caused + delay == sample.turn
      and caused >= 0
      and @lore.turns[caused].deeds.has(cause)
  }

  sample = try @sample_of(@keeper())
  match @plumbing.law(sample.sign) {
    :siphon(period) => :recurs(sample, period)
    :pipe(_, delay) => :dated(sample, sample.turn - delay)
  }
}

pub fn Century.can_take_up(self, theory: Theory) -> Bool {
  @lore.edition.has_theories() and @phase() != :ended and @stakes.has_room_for(theory)
}

fn Century.take_up(edit self, theory: Theory) -> Bool {
  if not @can_take_up(theory) { return false }
  @stakes.take_up(theory)
  true
}

fn Century.withdraw(edit self, theory: Theory) -> Bool {
  if @phase() == :ended or not @stakes.held.has(theory) { return false }
  @stakes.withdraw(theory)
  true
}

// The deeds whose customs these lines would preserve.
pub fn Century.preserved_by(self, lines: [Text]) -> List<Deed> {
  claim every custom in @lore.customs {
    if custom.fate == :standing {
      result.has(custom.belief.deed)
        == lines.any(line => notes.states(line, custom.belief, @lore.edition))
    }
  }

  claim result.size == @lore.handbook()
    .count(custom => lines.any(line => notes.states(line, custom.belief, @lore.edition)))

  // A deed stands for its custom, since it has only one.
  prove every one in @lore.handbook() {
    every other in @lore.handbook() { one.belief.deed != other.belief.deed or one == other }
  }

  @lore.handbook()
    .filter(custom => lines.any(line => notes.states(line, custom.belief, @lore.edition)))
    .map(custom => custom.belief.deed)
}

fn Century.hand_over(edit self, note: Note) -> Bool {
  if @phase() != :handover { return false }

  written = @preserved_by(note.lines)
  @gauges.goodwill = min(top_level, @gauges.goodwill + thanks_for_a_line * written.size)
  @lore.change_keeper(written, @keeper() + 1)
  @stakes.hold_only(notes.handed_down(note.lines, @lore.edition))
  @notes.push(note)
  true
}

// The century that these moves make. A move that the rules refuse is skipped.
pub fn replay(works: Int, moves: [Move], edition: Edition = latest_edition) -> Century {
  claim result.plumbing == Plumbing(works) and result.lore.edition == edition

  var century = Century(works, edition: edition)
  for move in moves { _ = century.play(move) }
  century
}
