// The note that the present keeper is writing, and the ways to fill it in.
import ./customs { Belief }
import ./editions { Edition }
import ./notes { Note, line_count }
import ./saving { write_line }

pub live lines = saving.lines
pub live note = Note.from(@lines)
pub live blank_count = @lines.count(line => line.is_blank())

// The note that would be left is what's in the fields, to the letter.
tested claim if @note is some(note) { note.lines == @lines }

// Puts the text on the first blank line, if there is one.
pub fn add(text: Str) {
  write_line(@lines.find_where(line => line.is_blank()) else return, text)
}

// Rubs out the text if it's there, and otherwise adds it.
pub fn toggle(text: Str) {
  if @lines.find_where(line => line == text) is some(position) {
    write_line(position, "")
  } else {
    add(text)
  }
}

pub fn rub_out_rule(belief: Belief, edition: Edition) {
  for position in 0..line_count {
    if notes.states(@lines[position], belief, edition) { write_line(position, "") }
  }
}
