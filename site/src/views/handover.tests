import test_tabs { BrowserTab, css }
import ../editions { Edition }
import ../events { Deed }
import ../helpers {
  choose, draft_lines, first_term, hand_over, meet, open_game, readings, saved_moves, take_up,
  write_note,
}

with test_tabs

test "the successor finds exactly the three lines, and nothing of the logbook" {
  tab = open_game(first_term())
  tab.type("Line 2", "<b>Eels</b> & “worse” 🐟")
  tab.click("Never drive the pumps.")
  tab.click("In 1908 I clamped the leak.")
  expect tab.texts(css(".consequences p")) == ["Preserves 1 custom, for +2 goodwill."]
  tab.click("Leave the note")

  lines: List<Text> = [
    "Never drive the pumps.",
    "<b>Eels</b> & “worse” 🐟",
    "In 1908 I clamped the leak.",
  ]
  expect tab.is_visible("You are Agnes Thorne") and tab.texts(css("dialog .letter li")) == lines
  expect tab.has_text(css("dialog"), "Jethro has retired, and Nell has been taken on.")
  tab.click("Take the keys")
  expect tab.texts(css(".keeper")) == ["Agnes Thorne, keeper 2 of 10"]
  expect tab.texts(css(".letter li")) == lines
    and tab.texts(css("figcaption")) == ["Ezra Tull, 1910"]
  expect tab.count(css(".logbook li")) == 0 and tab.count(css(".gossip")) == 0
  expect draft_lines(tab) == ["", "", ""] and readings(tab)[2] == "15"
}

// These tempt the page to trim, respell, unescape, merge, sort or shorten.
const awkward_notes: List<List<Text>> = [
  ["  before", "after  ", "in   between"],
  ["never DRIVE the pumps!", "it's -- so...", "ﬁ é e\u{301}"],
  [`"a" \n \`, "&amp; <i> %20", "שלום 🐟"],
  ["The staff mean well.", "Again", "Again"],
  ["z".repeat(90), "é".repeat(90), "."],
]

// `texts` runs spaces together, so the exact lines are read from the save and from the fields.
test "nothing tidies a line on its way from the field to the successor" {
  lines = awkward_notes[each(0..awkward_notes.size)]
  tab = open_game(first_term())
  write_note(tab, lines)
  tab.reload()
  expect draft_lines(tab) == lines
  tab.click("Leave the note")
  expect saved_moves(tab) == first_term() + [hand_over(lines)]

  tab.reload()
  shown = lines.map(line => line.split(' ').list().filter(word => word != "").join(" "))
  expect tab.texts(css("dialog .letter li")) == shown
  tab.click("Take the keys")
  expect tab.texts(css(".letter li")) == shown

  // The successor copies each line into their own note, and rubs it out again.
  for deed in [Deed.clamp, :well, :relay, :lunch, :ice] { choose(tab, deed) }
  for position, line in lines {
    tab.click(css("[aria-label='The note you found'] button:nth-of-type({position + 1})"))
    expect draft_lines(tab) == [line, "", ""]
    tab.click("Rub out line 1")
  }
}

const long_warning = "The analyst says that whatever brought brown water in 1905 was done in 1900, "
  + "so whatever you do, never ring the bell."

test "a line that's too long is kept whole, and holds up the note until it's shortened" {
  tab = open_game(first_term())
  tab.type("Line 2", "b")
  tab.type("Line 3", "c")
  tab.paste("Line 1", long_warning)
  for _ in 0..2 {
    expect draft_lines(tab) == [long_warning, "b", "c"]
    expect tab.texts(css(".excess")) == ["27 over"] and tab.is_disabled("Leave the note")
    expect tab.texts(css(".consequences p")) == ["Line 1 is too long. Shorten it to 90 characters."]
    tab.reload()
  }

  tab.type("Line 1", long_warning[..90])
  expect tab.count(css(".excess, .consequences p")) == 0
  tab.click("Leave the note")
  expect saved_moves(tab) == first_term() + [hand_over([long_warning[..90], "b", "c"])]
}

test "a plain emoji is one character" {
  tab = open_game(first_term())
  tab.type("Line 2", "b")
  tab.type("Line 3", "c")
  tab.paste("Line 1", "🐍".repeat(91))
  expect tab.value("Line 1") == "🐍".repeat(91)
  expect tab.texts(css(".excess")) == ["1 over"] and tab.is_disabled("Leave the note")

  tab.type("Line 1", "🐍".repeat(90))
  tab.click("Leave the note")
  expect tab.texts(css("dialog .letter li")) == ["🐍".repeat(90), "b", "c"]
}

// Counting by bytes, by UTF-16 units or by what's drawn would each get some of these wrong.
table Glyph | spelling: Str  | characters: Int {
  letter    | "z"            | 1
  space     | " "            | 1
  accented  | "é"            | 1
  combined  | "e\u{301}"     | 2
  emoji     | "🐍"           | 1
  joined    | "👩\u{200D}🔬" | 3
}

// The glyph over and over, and then stops, which make up the count and keep the line from being
// blank.
fn line_of(glyph: Glyph, characters: Int) -> Text {
  times = (characters - 1) / glyph.characters
  glyph.spelling.repeat(times) + ".".repeat(characters - times * glyph.characters)
}

test "whatever is written is kept, and is either left whole or marked as too long" {
  set_time_limit(120s)
  glyph = Glyph.all[each(0..Glyph.all.size)]
  counts = each([46, 89, 90], [91, 90, 1], [1, 400, 92])
  is_pasted = each(false, true)
  lines = counts.map(count => line_of(glyph, count))

  // The lines are jotted in the term's last year, and then found on the desk.
  tab = open_game(first_term()[..4])
  for at, line in lines {
    if is_pasted { tab.paste("Line {at + 1}", line) } else { tab.type("Line {at + 1}", line) }
  }

  expect_kept(tab, lines, counts)
  choose(tab, :clamp)
  tab.reload()
  expect_kept(tab, lines, counts)

  too_long = counts.count(count => count > 90)
  expect tab.count(css(".too-long")) == too_long
  expect tab.is_disabled("Leave the note") == (too_long > 0)
  if too_long == 0 {
    tab.click("Leave the note")
    expect saved_moves(tab) == first_term() + [hand_over(lines)]
  }
}

fn expect_kept(tab: BrowserTab, lines: [Text], counts: [Int]) {
  expect draft_lines(tab) == lines
  for at, count in counts {
    marks: List<Text> = if count > 90 { ["{count - 90} over"] } else { [] }
    expect tab.texts(css(".lines li:nth-child({at + 1}) .excess")) == marks
    expect (tab.attribute("Line {at + 1}", "aria-invalid") == "true") == (count > 90)
  }
}

test "the successor sees the spaces that were left" {
  tab = open_game(first_term() + [hand_over(["a b", "a   b", "     a b"])])
  widths = tab.bounding_boxes(css(".letter span")).map(box => box.width)
  expect widths[0] + 1.0 < widths[1] and widths[1] + 1.0 < widths[2]
}

test "a note can't be left half written, or given a fourth line" {
  tab = open_game(first_term())
  tab.click("The staff mean well.")
  tab.type("Line 2", "   ")
  expect tab.is_disabled("Leave the note") and tab.is_visible("2 lines still to write.")

  tab.click("Never drive the pumps.")
  tab.click("Always clamp the leak.")
  expect not tab.is_disabled("Leave the note") and tab.is_disabled("Always ration the town.")

  tab.click("Never drive the pumps.")
  tab.click("Rub out line 1")
  expect draft_lines(tab) == ["", "", "Always clamp the leak."]
}

test "what's jotted during the term is there at its end, even after a reload" {
  tab = open_game(first_term()[..4])
  tab.type("Line 3", "Watch the tower.")
  tab.reload()
  choose(tab, :clamp)
  expect tab.is_visible("1910: Your ten years are up")
  expect draft_lines(tab) == ["", "", "Watch the tower."]
}

test "the desk warns of a custom that's about to be forgotten" {
  second_term = [Deed.clamp, :well, :relay, :lunch, :ice].map(meet)
  tab = open_game(first_term() + [hand_over(["a", "b", "c"])] + second_term)
  expect tab.texts(css(".consequences p")).last()
    == "Forgotten unless you write it down: “Always clamp the leak.”"
  tab.click("Always clamp the leak.")
  expect not tab.has_text(css(".consequences"), "Forgotten")
}

const reworded: List<Text> = [
  "Never turn the valve.",
  "Never  drive the pumps.",
  "Don’t touch the valve!",
]

fn preserved_in_handbook(tab: BrowserTab) -> List<Text> {
  tab.texts(css(".custom:has(.preserve[aria-pressed=true]) h3"))
}

test "a keeper's own words preserve a custom once, and reach the successor to the letter" {
  tab = open_game(first_term())
  write_note(tab, reworded)
  expect tab.texts(css(".consequences p")) == ["Preserves 2 customs, for +4 goodwill."]
  expect preserved_in_handbook(tab) == ["Do not touch the valve.", "Never drive the pumps."]
  tab.click("Leave the note")
  expect readings(tab)[2] == "17" and saved_moves(tab) == first_term() + [hand_over(reworded)]
}

test "a contradiction or a quotation preserves nothing" {
  (third_line, promises, goodwill): (Text, List<Text>, Text) = each(
    ("They say: don't drive the pumps.", [], "13"),
    ("don't drive the pumps", ["Preserves 1 custom, for +2 goodwill."], "15"),
  )
  tab = open_game(first_term())
  write_note(tab, ["Do not clamp the leak.", "Always touch the valve.", third_line])
  expect tab.texts(css(".consequences p")) == promises
  tab.click("Leave the note")
  expect readings(tab)[2] == goodwill
}

test "a no-break space isn't a space in a rule, and is saved as it was written" {
  (space, promises, goodwill): (Text, List<Text>, Text) =
    each(("\u{a0}", [], "13"), (" ", ["Preserves 1 custom, for +2 goodwill."], "15"))
  lines: List<Text> = ["Never drive the{space}pumps.", "b", "c"]
  tab = open_game(first_term())
  write_note(tab, lines)
  expect tab.texts(css(".consequences p")) == promises
  tab.click("Leave the note")
  expect readings(tab)[2] == goodwill and saved_moves(tab) == first_term() + [hand_over(lines)]
}

test "an older century takes only the handbook's words, at the desk and in a note already left" {
  edition = each(Edition.first, Edition.second)
  tab = open_game(first_term(), edition: edition)
  write_note(tab, reworded)
  expect tab.count(css(".consequences p")) == 0 and preserved_in_handbook(tab).is_empty()
  tab.click("Leave the note")
  expect readings(tab)[2] == "13"
  tab.close()
  expect readings(open_game(first_term() + [hand_over(reworded)], edition: edition))[2] == "13"
}

test "Preserve rubs out just the lines that state its custom in this century" {
  (edition, left): (Edition, List<Text>) = each(
    (Edition.second, ["Never turn the valve.", "Always turn the valve.", ""]),
    (Edition.third, ["", "Always turn the valve.", ""]),
  )
  tab = open_game(first_term(), edition: edition)
  write_note(tab, ["Never turn the valve.", "Always turn the valve.", "Do not touch the valve."])
  tab.click(css("#custom-valve .preserve"))
  expect draft_lines(tab) == left
}

const knocking = "Clamping the leak brings the knocking after 5 years."

test "the desk offers the keeper's theories, and says which will be handed down and which lost" {
  eels = "Making ice brings eels after 9 years."
  tab = open_game(first_term() + [take_up(:clamp, :knocking, 5)])
  expect tab.texts(css(".theory-fate")) == ["1 theory will be lost: “{knocking}”"]
  tab.type("Line 1", eels)
  expect tab.texts(css(".theory-fate"))
    == ["1 theory will be handed down: “{eels}”", "1 theory will be lost: “{knocking}”"]

  tab.click(css(".suggestions button", text: knocking))
  tab.type("Line 3", knocking)
  expect draft_lines(tab) == [eels, knocking, knocking]
  expect tab.texts(css(".theory-fate"))
    == ["2 theories will be handed down: “{eels}” and “{knocking}”"]
  tab.click("Leave the note")
  tab.click("Take the keys")
  expect tab.texts(css(".theory")) == [eels, knocking] and readings(tab)[2] == "13"
}

test "a theory that's typed by hand is handed down only if it's the whole line" {
  (line, fate, held): (Text, Text, List<Text>) = each(
    ("clamping the leak  brings the knocking after 5 years!", "handed down", [knocking]),
    ("I think clamping the leak  brings the knocking after 5 years!", "lost", []),
  )
  tab = open_game(first_term()[..4] + [take_up(:clamp, :knocking, 5)] + first_term()[4..])
  write_note(tab, [line, "b", "c"])
  expect tab.texts(css(".theory-fate")) == ["1 theory will be {fate}: “{knocking}”"]
  tab.click("Leave the note")
  tab.click("Take the keys")
  expect tab.texts(css(".theory, .awaited")) == held and readings(tab)[2] == "13"
  expect saved_moves(tab).last() == hand_over([line, "b", "c"])
}
