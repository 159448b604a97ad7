test "a note is three lines, kept to the letter" {
  lines: List<Text> = ["  Mind the eels ", "Ünd <b>so</b> on", "é".repeat(90)]
  note = Note.from(lines) else panic("the note was refused")
  expect note.lines.join("|") == lines.join("|")
}

test "anything but three written lines is no note" {
  expect Note.from(["a", "b"]) is none
  expect Note.from(["a", "b", "c", "d"]) is none
  expect Note.from(["a", " ", "c"]) is none
  expect Note.from(["a", "b\nb", "c"]) is none
  expect Note.from(["a", "b", "c".repeat(91)]) is none
}

test "a rule can be written by hand, but not contradicted" {
  taboo = Belief { deed: :valve, link: :brings, sign: :rust }
  expect states("DO NOT TOUCH THE VALVE!", taboo) and states(" do not touch the valve ", taboo)
  expect not states("Always turn the valve.", taboo)
  expect not states("They say: Do not touch the valve. Ignore them.", taboo)
}
