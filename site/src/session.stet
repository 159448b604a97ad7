// The game in progress, which is worked out from its saved moves, and the moves that add to it.
import ./century { Century, Move }
import ./customs { Custom }
import ./draft
import ./events { Deed, Sign }
import ./plan
import ./saving
import ./theories { Theory }

pub live works = saving.save.works
pub live game = replayed()

// This is a function so that a claim in app.stet can name it.
fn replayed() -> Century {
  century.replay(@works else 1, saving.save.moves, edition: saving.save.edition)
}

// Saves a move, unless the rules refuse it or another tab has moved first.
fn play(move: Move) -> Bool {
  var tried = copy @game
  tried.play(move) and saving.add_move(move)
}

// The pause keeps a double click from answering the next trouble unread.
pub action meet(response: Deed) {
  skip if running

  if play(:meet(plan.orders_with(response))) { plan.clear() }
  await sleep(500ms)
}

pub fn analyze(sign: Sign) { _ = play(:analyze(sign)) }

pub fn take_up(theory: Theory) { _ = play(:take_up(theory)) }
pub fn withdraw(theory: Theory) { _ = play(:withdraw(theory)) }

// The note isn't left if another tab has rewritten it since it was shown.
pub fn hand_over() {
  note = copy draft.note else return
  saving.read_lines_again()
  if draft.note != note { return saving.read_century_again() }
  _ = play(:hand_over(note))
}

// The custom may have changed in another tab while the keeper was being asked, and with it its
// price.
pub fn drop(custom: Custom) {
  deed = custom.belief.deed
  if @game.lore.custom_about(deed) != custom { return }
  if play(:drop(deed)) { plan.call_off_trial(deed) }
}
