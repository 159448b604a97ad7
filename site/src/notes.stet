// The three lines that one keeper leaves for the next.
import ./customs { Belief }
import ./editions { Edition }
import ./events { Deed }
import ./phrases
import ./theories { Theory, are_different }

pub const line_count = 3
pub const longest_line = 90

pub type Line = Text
  where not it.is_blank() and it.char_count() <= longest_line and not it.has('\n')

pub data Note { lines: List<Line> } where lines.size == line_count

// Makes a note of exactly these lines, if there are three and each fits on its line.
pub fn Note.from(lines: [Text]) -> Note? {
  claim if result is some(note) { note.lines == lines }
  claim (result is not none)
    == (lines.size == 3 and every line in lines {
      not line.is_blank() and line.char_count() <= 90 and not line.has('\n')
    })

  [first, second, third] = lines else return none
  Note { lines: [try Line.of(first), try Line.of(second), try Line.of(third)] }
}

// How many characters have to go before the line fits.
pub fn excess(line: Str) -> Int {
  claim result >= 0
  claim every cut: Size { (line.char_count() - cut <= 90) == (cut >= result) }

  max(0, line.char_count() - longest_line)
}

// What the engineer who built the works left for the first keeper.
pub fn founders_note() -> Note {
  Note {
    lines: [
      "The drawings are lost. The pipes are long, and slow to answer.",
      "The staff mean well.",
      "Do not touch the valve.",
    ],
  }
}

// A line preserves a custom by stating its rule. Capitals and the final stop make no difference.
pub fn states(line: Str, belief: Belief, edition: Edition) -> Bool {
  if not edition.allows_rewording() { return gist(line) == gist(phrases.rule(belief)) }

  said = gist(single_spaced(line))
  phrases.wordings(belief).any(wording => gist(wording) == said)
}

// The theory whose sentence is the whole line, read as leniently as a rule is.
pub fn theory_in(line: Str) -> Theory? {
  said = gist(single_spaced(line))
  deed = try Deed.all.first_where(deed => said.starts_with(phrases.doing(deed)))
  theories.about(deed).first_where(theory => gist(phrases.sentence(theory)) == said)
}

// The theories that these lines would hand down, each once.
pub fn handed_down(lines: [Text], edition: Edition) -> List<Theory> {
  claim result.size <= lines.size and are_different(result)
  claim every theory: Theory {
    result.has(theory) == (edition == :fourth and any line in lines { theory_in(line) == theory })
  }

  if not edition.has_theories() { return [] }

  var stated = List<Theory>()
  for line in lines {
    if theory_in(line) is some(theory) and not stated.has(theory) { stated.push(theory) }
  }

  stated
}

fn single_spaced(line: Str) -> Text { line.split(' ').list().filter(word => word != "").join(" ") }

fn gist(line: Str) -> Text {
  words = line.trim()
  (words.strip_suffix(".") else words.strip_suffix("!") else words).lower_ascii()
}
