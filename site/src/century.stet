// One game, from the first keeper to the last. Only `play` changes it.
import json { Json }
import random
import ./calendar { keeper_at, keeper_count, turn_count, turns_per_keeper }
import ./customs { Custom }
import ./events { Deed, Sign, Trouble, Turn }
import ./gauges { Effect, Gauges, top_level }
import ./lore { Lore }
import ./notes { Note }
import ./orders { Orders }
import ./plumbing { Plumbing }

// The staff are this much warmer to a new keeper for each of their customs that the note preserves.
pub const thanks_for_a_line = 2

pub type Move = meet(Orders) | drop(Deed) | analyze(Sign) | hand_over(Note)
pub Move is Json

pub type Phase = trouble(Trouble) | handover | ended

// A sign that a keeper sent to the analyst, and the turn in which it showed.
pub data Sample { sign: Sign, turn: Size }

// `notes` begins with the founder's, so each keeper received the note that has their own number.
pub type Century {
  pub readonly plumbing: Plumbing,
  troubles: List<Trouble>,
  pub readonly lore: Lore,
  pub readonly notes: List<Note>,
  pub readonly gauges: Gauges = Gauges {},
  pub readonly samples: List<Sample> = [],
}
  // From the first year to the last, a sign shows exactly when its law says that it does.
  claim every at, turn in @lore.turns {
    every sign: Sign {
      turn.signs.has(sign) == @plumbing.law(sign).fires(@lore.turns[..at])
    }
  }
  // Nobody takes a turn before the keeper ahead of them has left a note, or leaves one early.
  claim 1 <= @notes.size <= keeper_count + 1 and @lore.turns.size <= turn_count
  claim (@notes.size - 1) * turns_per_keeper <= @lore.turns.size <= @notes.size * turns_per_keeper

pub fn Century.new(works: Int) -> Century {
  claim result.plumbing == Plumbing(works)

  Century {
    plumbing: Plumbing(works),
    troubles: draw_troubles(works),
    lore: Lore(),
    notes: [notes.founders_note()],
  }
}

// Each keeper meets every kind of trouble, and one kind twice.
fn draw_troubles(works: Int) -> List<Trouble> {
  var rng = random.stream(works, 1), troubles = List<Trouble>()
  for _ in 0..keeper_count {
    var term = List.filled_by(Trouble.all.size, kind => Trouble.all[kind])
    term.push(term[rng.below(term.size)])
    rng.shuffle(edit term)
    troubles.append(term)
  }

  troubles
}

// The number of the keeper who's in office. Once the century has ended, it's `keeper_count`.
pub fn Century.keeper(self) -> Int { @notes.size - 1 }

pub fn Century.turn(self) -> Int { @lore.turns.size }
pub fn Century.inherited_note(self) -> Note { @notes[@keeper()] }

pub fn Century.phase(self) -> Phase {
  if @keeper() == keeper_count { return :ended }
  if keeper_at(@turn()) > @keeper() { return :handover }
  :trouble(@troubles[@turn()])
}

// Makes a move if the rules allow it now, and returns whether they did.
pub fn Century.play(edit self, move: Move) -> Bool {
  claim identical(@plumbing, old @plumbing)
  claim if not result { identical(self, old self) }
  claim @lore.turns.size >= old @lore.turns.size
  claim @lore.turns[..old @lore.turns.size] == old @lore.turns

  // No keeper is ever stuck, and what's recorded is what they ordered.
  claim if move is :meet(given) and given.trial is none {
    result == (old @phase() is :trouble(trouble) and given.response.trouble == trouble)
  }

  claim if result and move is :meet(given) {
    @turn() == old @turn() + 1 and @lore.turns[old @turn()].deeds.has(given.response)
  }

  claim if move is :hand_over(note) {
    result == (old @phase() == :handover)
      and if result { @notes == old @notes + [note] and @inherited_note() == note }
  } else {
    @notes == old @notes
  }

  match move {
    :meet(given) => @meet(given)
    :drop(deed) => @drop(deed)
    :analyze(sign) => @analyze(sign)
    :hand_over(note) => @hand_over(note)
  }
}

fn Century.meet(edit self, given: Orders) -> Bool {
  :trouble(trouble) = @phase() else return false
  if given.response.trouble != trouble { return false }
  if given.trial is some(deed) and @lore.custom_about(deed) is none { return false }

  handbook = @lore.handbook()
  signs = @plumbing.signs_after(@lore.turns)
  var effect = given.cost(trouble, handbook).plus(@gauges.upkeep())
  for sign in signs { effect = effect.plus(sign.effect()) }
  @gauges = @gauges.after(effect)
  @lore.witness(Turn { ..given.carried_out(trouble, handbook), signs })
  true
}

// Unlike an order, dropping a custom is never forced on a keeper, so it has to be paid for in full.
pub fn Century.can_drop(self, custom: Custom) -> Bool {
  @phase() != :ended and @gauges.goodwill >= custom.stage().price
}

fn Century.drop(edit self, deed: Deed) -> Bool {
  custom = @lore.custom_about(deed) else return false
  if not @can_drop(custom) { return false }

  @gauges.goodwill -= custom.stage().price
  @lore.drop(custom.id)
  true
}

pub fn Century.sample_of(self, keeper: Int) -> Sample? {
  @samples.first_where(sample => keeper_at(sample.turn) == keeper)
}

// Each keeper may have one sign analyzed, while it's fresh.
pub fn Century.can_analyze(self, sign: Sign) -> Bool {
  latest = @lore.turns.last() else return false
  latest.signs.has(sign) and keeper_at(@turn() - 1) == @keeper() and @sample_of(@keeper()) is none
}

fn Century.analyze(edit self, sign: Sign) -> Bool {
  if not @can_analyze(sign) { return false }
  @samples.push(Sample { sign, turn: @turn() - 1 })
  true
}

// The deeds whose customs these lines would preserve.
pub fn Century.preserved_by(self, lines: [Text]) -> List<Deed> {
  @lore.handbook()
    .filter(custom => lines.any(line => notes.states(line, custom.belief)))
    .map(custom => custom.belief.deed)
}

fn Century.hand_over(edit self, note: Note) -> Bool {
  if @phase() != :handover { return false }

  written = @preserved_by(note.lines)
  @gauges.goodwill = min(top_level, @gauges.goodwill + thanks_for_a_line * written.size)
  @lore.change_keeper(written, @keeper() + 1)
  @notes.push(note)
  true
}

// The century that these moves make. A move that the rules refuse is skipped.
pub fn replay(works: Int, moves: [Move]) -> Century {
  claim result.plumbing == Plumbing(works)

  var century = Century(works)
  for move in moves { _ = century.play(move) }
  century
}
