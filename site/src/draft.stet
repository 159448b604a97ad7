// The note that the present keeper is writing. It's saved as it's typed.
import json { Json }
import storage
import ./customs { Belief }
import ./editions { Edition }
import ./notes { Note, line_count }

data Draft { lines: List<Text> = ["", "", ""] } where lines.size == line_count
Draft is Json

live saved = storage.slot("draft", Draft {})

// A new keeper's lines wait here until her arrival has been saved. Until then a reload would bring
// back the keeper before her, whose saved lines have to be left alone.
var waiting: Draft? = none

pub live lines = @waiting?.lines else @saved.value.lines
pub live note = Note.from(@lines)
pub live blank_count = @lines.count(line => line.is_blank())

// The note that would be left is what's in the fields, to the letter.
tested claim if @note is some(note) { note.lines == @lines }

// If another tab has changed this line, it's kept, and this tab catches up.
pub fn write(position: Int, text: Str) {
  if edit @waiting is some(unsaved) {
    unsaved.lines[position] = text
    return
  }

  seen = copy @lines[position]
  @saved.change(draft => {
    if draft.lines[position] == seen { draft.lines[position] = text }
  })
}

// Puts the text on the first blank line, if there is one.
pub fn add(text: Str) {
  write(@lines.find_where(line => line.is_blank()) else return, text)
}

// Rubs out the text if it's there, and otherwise adds it.
pub fn toggle(text: Str) {
  if @lines.find_where(line => line == text) is some(position) {
    write(position, "")
  } else {
    add(text)
  }
}

pub fn rub_out_rule(belief: Belief, edition: Edition) {
  for position in 0..line_count {
    if notes.states(@lines[position], belief, edition) { write(position, "") }
  }
}

pub fn catch_up() { @saved.read_again() }

// Gives a new keeper blank lines, and saves nothing.
pub fn turn_over() { @waiting = Draft {} }

// This is for when the present keeper's arrival is in the saved century.
pub fn save_waiting() {
  unsaved = @waiting.take() else return

  // If her lines don't fit, a reload mustn't give her the last keeper's.
  @saved.set(Draft {})
  @saved.set(unsaved)
}
