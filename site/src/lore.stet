// What the staff have seen, and the handbook of customs that they've made of it.
import ./calendar { is_on_crew, keeper_at, on_watch, turn_count }
import ./customs { Belief, Custom, mark, percent_sure }
import ./editions { Edition, latest_edition }
import ./events { Deed, Sign, Turn }

// The staff take up no more customs than this at once, unless the new one is about the valve.
pub const handbook_room = 6

// The keeper did the deed, and straight afterward the sign came, or a sign that was there went.
spec fn is_coincidence(belief: Belief, turns: [Turn], at: Int) -> Bool {
  0 <= at < turns.size and turns[at].deeds.has(belief.deed) and match belief.link {
    :brings => turns[at].signs.has(belief.sign)
    :wards_off =>
      at > 0 and turns[at - 1].signs.has(belief.sign) and not turns[at].signs.has(belief.sign)
  }
}

// Each of the staff serves three keepers, and retires with the one who has their own number.
spec fn is_serving(member: Int, keeper: Int) -> Bool { member - 2 <= keeper <= member }

// The witness was there for the deed, and for the sign, which for a ward showed a turn earlier.
spec fn is_witnessed(custom: Custom, turns: [Turn], edition: Edition) -> Bool {
  sign_turn = if custom.belief.link == :brings { Int(custom.born) } else { custom.born - 1 }
  is_coincidence(custom.belief, turns, custom.born)
    and is_serving(custom.witness, custom.born / 5)
    and (is_serving(custom.witness, sign_turn / 5) or edition == :first)
}

// The custom's counts are those of every turn in its life, and a standing one has missed none.
spec fn is_counted(custom: Custom, turns: [Turn]) -> Bool {
  custom.born < custom.until <= turns.size
    and (custom.until == turns.size or not custom.is_standing())
    and custom.confirmations
      == turns[custom.born..custom.until].count(turn => mark(custom.belief, turn) == :confirmation)
    and custom.failures
      == turns[custom.born..custom.until].count(turn => mark(custom.belief, turn) == :failure)
}

// A parent is about the same deed, or else it forbade a response that the keeper passed over in
// choosing this one. The response is the first deed after any turn of the valve.
spec fn could_descend(deed: Deed, parent: Belief, turn: Turn) -> Bool {
  parent.deed == deed
    or (parent.link == :brings
      and not parent.sign.is_welcome
      and parent.deed.trouble == turn.trouble
      and not turn.deeds.has(parent.deed)
      and deed == turn.deeds.first_where(done => done != :valve))
}

// A custom is never lost or retold, its counts never fall, and once it has ended it never changes.
spec fn is_continued(was: Custom, now: Custom) -> Bool {
  (now.belief, now.born, now.witness, now.parent) == (was.belief, was.born, was.witness, was.parent)
    and now.confirmations >= was.confirmations
    and now.failures >= was.failures
    and (was.fate == :standing or now == was)
}

pub spec fn keeps_history(before: Lore, after: Lore) -> Bool {
  after.edition == before.edition
    and after.turns.size >= before.turns.size
    and after.turns[..before.turns.size] == before.turns
    and after.customs.size >= before.customs.size
    and every id, custom in before.customs { is_continued(custom, after.customs[id]) }
}

// Something came from the pipes in the latest turn, or a nuisance went.
spec fn has_news(turns: [Turn]) -> Bool {
  (turns.size >= 1 and turns[turns.size - 1].signs.size > 0)
    or (turns.size >= 2 and any sign in turns[turns.size - 2].signs { not sign.is_welcome })
}

// No custom stands about the deed, and the handbook has room. It always has room for the valve.
spec fn is_open(deed: Deed, customs: [Custom]) -> Bool {
  (every custom in customs { custom.fate != :standing or custom.belief.deed != deed })
    and (deed == :valve or customs.count(custom => custom.fate == :standing) < 6)
}

// Over one turn, the staff adopt exactly one custom if there's news and an open deed to credit with
// it, and otherwise none. They credit the first such deed. No custom ends unless it's disproved.
pub spec fn has_watched(before: Lore, after: Lore, turn: Turn) -> Bool {
  earlier = after.customs[..min(before.customs.size, after.customs.size)]
  suspect = turn.deeds.first_where(deed => is_open(deed, earlier))
  adopted = after.customs[earlier.size..]
  after.turns == before.turns + [turn]
    and adopted.size == (if has_news(after.turns) and suspect is not none { 1 } else { 0 })
    and (every custom in adopted {
      custom.belief.deed == suspect
        and custom.born == before.turns.size
        and custom.fate == :standing
    })
    and every id, custom in earlier {
      custom.fate == before.customs[id].fate or custom.fate == :disproved
    }
}

// A custom lasts through a handover if it's written down, its witness stays on, or it's a ritual.
pub spec fn after_handover(custom: Custom, is_written: Bool, next_keeper: Int) -> Custom {
  lasts = is_written
    or is_serving(custom.witness, next_keeper)
    or percent_sure(custom.confirmations, custom.failures) >= 75
  if custom.fate == :standing and not lasts {
    Custom { ..custom, fate: :forgotten }
  } else {
    custom
  }
}

spec fn takes_room(custom: Custom) -> Bool {
  custom.fate == :standing and custom.belief.deed != :valve
}

// A custom that was still standing when a note stated it, and the keeper who found that note.
pub data Bequest { custom: Size, heir: Int }

pub type Lore {
  pub readonly edition: Edition,
  pub readonly turns: List<Turn> = [],
  pub readonly customs: List<Custom> = [],
  pub readonly bequests: List<Bequest> = [],
}
  claim every custom in @customs { is_witnessed(custom, @turns, @edition) }
  claim every custom in @customs { is_counted(custom, @turns) }
  // A custom is given up exactly when its confidence has fallen below 30%.
  claim every custom in @customs {
    (custom.fate == :disproved) == (percent_sure(custom.confirmations, custom.failures) < 30)
  }
  // Nothing is its own ancestor.
  claim every id, custom in @customs {
    custom.id == id and if custom.parent is some(parent) { parent < id }
  }
  claim every custom in @customs {
    if custom.parent is some(parent) {
      could_descend(custom.belief.deed, @customs[parent].belief, @turns[custom.born])
    }
  }
  // A custom that had already ended can't have been obeyed.
  claim every custom in @customs {
    if custom.parent is some(parent) and @customs[parent].belief.deed != custom.belief.deed {
      @customs[parent].until > custom.born
    }
  }
  // There's one standing custom to a deed, and room for six besides the valve's.
  claim every id, custom in @customs {
    every earlier in 0..id {
      custom.fate != :standing
        or @customs[earlier].fate != :standing
        or @customs[earlier].belief.deed != custom.belief.deed
    }
  }
  claim @customs.count(takes_room) <= 6
  claim every method { keeps_history(old self, self) }

pub fn Lore.new(edition: Edition = latest_edition) -> Lore { Lore { edition } }

pub fn Lore.handbook(self) -> List<Custom> {
  claim result == @customs.filter(custom => custom.fate == :standing)

  @customs.filter(custom => custom.is_standing())
}

pub fn Lore.custom_about(self, deed: Deed) -> Custom? {
  claim if result is some(found) {
    @customs.has(found) and found.fate == :standing and found.belief.deed == deed
  }

  claim every custom in @customs {
    if custom.fate == :standing and custom.belief.deed == deed { result == custom }
  }

  @customs.first_where(custom => custom.is_standing() and custom.belief.deed == deed)
}

// The staff watch a turn, judge their customs by it, and may take up one more.
pub fn Lore.witness(edit self, turn: Turn) {
  proved require @turns.size < turn_count
  claim has_watched(old self, self, turn)

  var judged = @customs.map(custom => custom.judged_by(turn))
  proof endings_free_room(@customs, judged)
  prove judged.count(takes_room) <= judged.count(custom => custom.fate == :standing)
  if noticed(turn, @turns, judged) is some(belief) {
    judged.push(Custom {
      id: judged.size,
      belief,
      born: @turns.size,
      until: @turns.size + 1,
      witness: witness_of(belief, @turns.size, @edition),
      parent: parent_of(belief, turn, @customs),
    })
  }

  @customs = judged
  @turns.push(turn)
}

// The staff credit whatever has changed to the first of the turn's deeds that has no custom yet.
fn noticed(turn: Turn, past: [Turn], customs: [Custom]) -> Belief? {
  claim if result is some(belief) {
    belief.deed == turn.deeds.first_where(deed => is_open(deed, customs))
  }

  deed = try turn.deeds.first_where(deed => has_room_for(deed, customs))
  if turn.signs.first() is some(sign) { return Belief { deed, link: :brings, sign } }

  previous = try past.last()
  sign = try previous.signs.first_where(sign => not sign.is_welcome)
  Belief { deed, link: :wards_off, sign }
}

// The night watch is the witness. If they were hired after the sign that has now gone, it's the
// other junior, who saw it come.
fn witness_of(belief: Belief, turn: Int, edition: Edition) -> Int {
  watch = on_watch(turn)
  missed_the_sign = belief.link == :wards_off and not is_on_crew(watch, keeper_at(turn - 1))
  if missed_the_sign and edition.witness_must_see_sign() { watch - 1 } else { watch }
}

fn has_room_for(deed: Deed, customs: [Custom]) -> Bool {
  claim result == is_open(deed, customs)

  is_taken = customs.any(custom => custom.is_standing() and custom.belief.deed == deed)
  not is_taken and (deed == :valve or customs.count(custom => custom.is_standing()) < handbook_room)
}

// A custom descends from the one that steered the keeper to its deed. Failing that, it descends
// from the last one about the same deed.
fn parent_of(belief: Belief, turn: Turn, earlier: [Custom]) -> Size? {
  claim if result is some(parent) { parent < earlier.size }

  steering = earlier.find_last_where(custom => steered(custom, belief.deed, turn))
  if steering is not none { return steering }
  earlier.find_last_where(custom => custom.belief.deed == belief.deed)
}

// Whether the keeper obeyed this custom in choosing the deed from a trouble's three responses.
// A deed that was only staged for a trial is neither a choice nor obedience.
fn steered(custom: Custom, deed: Deed, turn: Turn) -> Bool {
  custom.is_standing()
    and deed == turn.deeds.first_where(done => done != :valve)
    and deed.trouble == turn.trouble
    and custom.belief.deed.trouble == turn.trouble
    and (custom.belief.is_taboo() or custom.belief.deed == deed)
    and not custom.belief.is_defied_by(turn)
}

pub fn Lore.drop(edit self, id: Size) {
  proved require id < @customs.size and @customs[id].fate == :standing
  claim @turns == old @turns

  @customs[id].fate = :dropped
}

// At a handover, a custom lasts if it's written down, or its witness stays on, or it's a ritual.
pub fn would_last(custom: Custom, written: [Deed], next_keeper: Int) -> Bool {
  written.has(custom.belief.deed)
    or is_on_crew(custom.witness, next_keeper)
    or custom.stage() == :ritual
}

pub fn Lore.change_keeper(edit self, written: [Deed], next_keeper: Int) {
  claim @turns == old @turns
  claim @customs == (old @customs).map(custom => {
    after_handover(custom, written.has(custom.belief.deed), next_keeper)
  })

  // A handover never touches a custom that's written down.
  claim every id, custom in old @customs {
    if written.has(custom.belief.deed) { @customs[id] == custom }
  }

  preserved = @handbook().filter(custom => written.has(custom.belief.deed))
  @bequests += preserved.map(custom => Bequest { custom: custom.id, heir: next_keeper })
  @customs = @customs.map(custom => {
    is_lost = custom.is_standing() and not would_last(custom, written, next_keeper)
    if is_lost { Custom { ..custom, fate: :forgotten } } else { custom }
  })

  proof endings_free_room(old @customs, @customs)
}

proof fn endings_free_room(before: [Custom], after: [Custom]) {
  require after.size == before.size
  require every id, custom in after {
    if takes_room(custom) { takes_room(before[id]) }
  }

  claim after.count(takes_room) <= before.count(takes_room)

  if after.size > 0 {
    endings_free_room(before[..after.size - 1], after[..after.size - 1])
  }
}
