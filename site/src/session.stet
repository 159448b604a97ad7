// The game in progress. Only its moves are saved, and all the rest is worked out from them.
import json { Json }
import storage
import ./century { Century, Move }
import ./customs { Custom }
import ./draft
import ./editions { Edition, latest_edition }
import ./events { Deed, Sign }
import ./keys
import ./plan
import ./theories { Theory }
import ./works_numbers { WorksNumber }

// There's no works until a game has begun. The first edition's saves didn't name it.
pub data Save { works: WorksNumber? = none, moves: List<Move> = [], edition: Edition = :first }
pub Save is Json

pub fn new_save(number: WorksNumber) -> Save { Save { works: number, edition: latest_edition } }

// There was no century to lose, or it goes on with all of its moves.
pub spec fn loses_nothing(before: Save, after: Save) -> Bool {
  before.works is none
    or (after.works == before.works
      and after.edition == before.edition
      and after.moves.size >= before.moves.size
      and after.moves[..before.moves.size] == before.moves)
}

live saved = storage.slot("century", Save {}, on.outside_change: start_afresh())

pub live save = @saved.value
pub live works = @save.works
pub live game = replayed()

// This is a function so that a claim in app.stet can name it.
fn replayed() -> Century {
  century.replay(@works else 1, @save.moves, edition: @save.edition)
}

// A browser that has no room keeps the unreadable text, even once another century has been begun.
var has_begun = false

pub live is_unreadable = @saved.is_unreadable and not @has_begun

// What this tab remembers may belong to a century that's gone.
fn start_afresh() {
  keys.put_back()
  plan.clear()
}

// Saves `next`, unless another tab has changed the game since it was `seen`. This tab then catches
// up.
fn replace_save(seen: Save, next: Save) -> Bool {
  is_replaced = @saved.change(newest => {
    if newest != seen { return false }
    newest = copy next
    true
  })

  save_waiting_lines()
  is_replaced
}

// A full browser refuses a longer century but takes a shorter draft, so the draft never goes first.
fn save_waiting_lines() {
  if not @saved.has_failed { draft.save_waiting() }
}

fn clear_desk() {
  draft.turn_over()
  save_waiting_lines()
}

// Begins a century where there's none.
pub fn begin(number: WorksNumber) {
  seen = copy @save
  if seen.works is none { begin_over(seen, number) }
}

pub fn begin_over(seen: Save, number: WorksNumber) {
  if not replace_save(seen, new_save(number)) { return }
  @has_begun = true
  start_afresh()
  clear_desk()
}

pub fn abandon(seen: Save) { _ = replace_save(seen, Save {}) }

// Saves a move, unless the rules refuse it or another tab has moved first.
fn play(move: Move) -> Bool {
  var tried = copy @game
  tried.play(move) and replace_save(copy @save, Save { ..@save, moves: @save.moves + [move] })
}

// The pause keeps a double click from answering the next trouble unread.
pub action meet(response: Deed) {
  skip if running

  if play(:meet(plan.orders_with(response))) { plan.clear() }
  await sleep(500ms)
}

pub fn analyze(sign: Sign) { _ = play(:analyze(sign)) }

pub fn take_up(theory: Theory) { _ = play(:take_up(theory)) }
pub fn withdraw(theory: Theory) { _ = play(:withdraw(theory)) }

// The note isn't left if another tab has rewritten it since it was shown.
pub fn hand_over() {
  note = copy draft.note else return
  draft.catch_up()
  if draft.note != note { return @saved.read_again() }
  if play(:hand_over(note)) { clear_desk() }
}

// The custom may have changed in another tab while the keeper was being asked, and with it its
// price.
pub fn drop(custom: Custom) {
  deed = custom.belief.deed
  if @game.lore.custom_about(deed) != custom { return }
  if play(:drop(deed)) { plan.call_off_trial(deed) }
}
