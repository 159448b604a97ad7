// All that the browser keeps, and when. The century is saved at each move, and the lines of the
// unfinished note are saved as they're typed.
//
// A save that fails must cost no words that were already saved. A full browser refuses a longer
// century but takes shorter lines, so at a handover the new keeper's blank lines could be saved
// while her arrival isn't. A reload would then bring back the last keeper, with his note gone. So a
// new keeper's lines are held back in this tab until a century that has her in it has been saved.
import json { Json }
import storage
import ./century { Move }
import ./editions { Edition, latest_edition }
import ./keys
import ./notes { line_count }
import ./plan
import ./works_numbers { WorksNumber }

// There's no works until a game has begun. The first edition's saves didn't name it.
pub data Save { works: WorksNumber? = none, moves: List<Move> = [], edition: Edition = :first }
pub Save is Json

pub fn new_save(number: WorksNumber) -> Save { Save { works: number, edition: latest_edition } }

// There was no century to lose, or it goes on with all of its moves.
pub spec fn loses_nothing(before: Save, after: Save) -> Bool {
  before.works is none
    or (after.works == before.works
      and after.edition == before.edition
      and after.moves.size >= before.moves.size
      and after.moves[..before.moves.size] == before.moves)
}

data Draft { lines: List<Text> = ["", "", ""] } where lines.size == line_count
Draft is Json

live century_slot = storage.slot("century", Save {}, on.outside_change: forget_plan_and_keys())
live draft_slot = storage.slot("draft", Draft {})

// The present keeper's lines, for as long as her arrival is unsaved.
var held_back: Draft? = none

// A browser that has no room keeps the unreadable text, even once another century has been begun.
var has_begun = false

pub live save = @century_slot.value
pub live lines = @held_back?.lines else @draft_slot.value.lines
pub live is_unreadable = @century_slot.is_unreadable and not @has_begun

// Saves the century, and then any lines that were held back for it. If another tab has changed the
// century since it was `seen`, that one stays, this tab catches up, and the result is false.
fn save_century_then_lines(seen: Save, next: Save, has_new_keeper: Bool) -> Bool {
  is_replaced = @century_slot.change(newest => {
    if newest != seen { return false }
    newest = copy next
    true
  })

  if is_replaced and has_new_keeper { @held_back = Draft {} }
  if not @century_slot.has_failed and @held_back.take() is some(hers) {
    // If her lines don't fit, a reload mustn't give her the last keeper's.
    @draft_slot.set(Draft {})
    @draft_slot.set(hers)
  }

  is_replaced
}

// If another tab has changed this line, it's kept, and this tab catches up.
pub fn write_line(position: Int, text: Str) {
  if edit @held_back is some(hers) {
    hers.lines[position] = text
    return
  }

  seen = copy @lines[position]
  @draft_slot.change(draft => {
    if draft.lines[position] == seen { draft.lines[position] = text }
  })
}

// Returns false if another tab has moved first.
pub fn add_move(move: Move) -> Bool {
  next = Save { ..@save, moves: @save.moves + [move] }
  save_century_then_lines(copy @save, next, has_new_keeper: move is :hand_over(_))
}

// Begins a century where there's none.
pub fn begin(number: WorksNumber) {
  seen = copy @save
  if seen.works is none { begin_over(seen, number) }
}

pub fn begin_over(seen: Save, number: WorksNumber) {
  if not save_century_then_lines(seen, new_save(number), has_new_keeper: true) { return }
  @has_begun = true
  forget_plan_and_keys()
}

pub fn abandon(seen: Save) {
  _ = save_century_then_lines(seen, Save {}, has_new_keeper: false)
}

// A tab that was asleep may not have heard what another one saved.
pub fn read_century_again() { @century_slot.read_again() }
pub fn read_lines_again() { @draft_slot.read_again() }

// These are never saved, and may belong to a century that's gone.
fn forget_plan_and_keys() {
  plan.clear()
  keys.put_back()
}
