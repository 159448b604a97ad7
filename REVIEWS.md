# Reviews

## 2027-01-08, of 03ca632

Four bugs, none of them in the game's rules or in which works a link names.

### What was tried

All of it was on the built page, in Chromium.

- Eight random centuries, on works 1, 58, 417 and 9999, against a separate model. The dials, counts,
  theories, offers, findings, notes and the ending's tables agreed throughout, and all three
  responses were in view at 1366 by 800 in all 400 turns.
- Some thirty odd links, a dozen odd typed numbers, two links open at once, Back and Forward, and
  copying with the clipboard allowed, refused by the browser, and missing.
- Double clicks at six window sizes, odd Unicode in a note, typing through an input method, a save
  cut short, full and blocked storage, a killed browser, and very large endings.

### Bugs, worst first

**1. The ending's family tree can't be read once an ancestry is long.**
- *Input:* At 1366 by 800, open `?works=703`. In every turn, turn the valve and take the first
  response, and then drop the valve's custom if you can. Leave "a", "b" and "c" as each note.
- *Right:* Each row shows which custom it is. SPEC.md has the ending show the handbook's ancestry,
  and the panel says "Choose a custom here".
- *Seen:* The tree opens on rows that read "2… 1", "2…" and "2", and then seven with no text, the
  chosen one among them (nos. 26 to 29, 31, 32 and 35). Their text has no width, so scrolling can't
  show it. Rules are cut to a word or less from the 11th generation, and are gone from the 18th.
  It needs no drops: without them, works 134 has nos. 22 to 25 unreadable.

**2. With storage full, leaving a note erases the three lines that were already saved.**
- *Input:* On works 2, play to the first handover and write "one", "two" and "three". Fill the
  site's local storage with other keys, and reload: the lines are still there. Choose "Leave the
  note", and reload again.
- *Right:* The lines are in Agnes Thorne's note, or still on Ezra Tull's desk. A save that fails
  shouldn't destroy what was saved before it.
- *Seen:* The page says "Your changes couldn't be saved on this device", and shows Agnes the note.
  After the reload, Ezra is back at his desk in 1910, and all three lines are blank.

**3. An address with a user name and password opens a blank page.**
- *Input:* Serve the game behind basic authentication, and open `http://me:pw@HOST/?works=2`.
- *Right:* Works no. 2 begins. README.md says that the rest of the address is ignored.
- *Seen:* An empty page with no message, after a reload too, and a SecurityError in the console.
  It's the same without `?works=2`. The address works once `me:pw@` is taken out.

**4. On a phone, an ending with very many theories jumps back as it's scrolled.**
- *Input:* On works 1, before each turn take up three theories about the response that you'll choose,
  one for each delay, with the seven signs in rotation. Withdraw them after the turn. That gave 93
  theories. At 390 by 800, scroll down the ending, 250 pixels at a time.
- *Right:* The page moves steadily down, as it does with 51 theories, or at 1366 wide.
- *Seen:* In the table of theories, about every fourth step throws the page 250 to 725 pixels up.
  Thirteen steps gained 324 pixels in all.

### For the owner to decide

- **A killed browser loses moves without a word,** as README.md allows. With a move every six
  seconds, a game that was killed in 1908 came back in 1904.
- **A saved move that's refused is skipped without a word,** as README.md says, and can take later
  ones with it. With the second of five moves damaged by hand, a game from 1910 opened in 1902.
- **Agreeing to erase a century also erases lines that another tab wrote after the question was
  asked.** A move in that tab stops the erasing, but a line doesn't.
- **A no-break space doesn't count as a space in a rule.** "Do not touch the valve." with one between
  its words or at its end looks right, but preserves nothing. Pasted text can have them.
- **A successor's picture shows the last keeper's final signs,** though README.md says that they get
  only the note. On works 2, turn the valve in 1904, and Agnes Thorne sees 1909's brown water.

### What's called proved

Four slips were planted together in a copy, and all 143 claims were still proved: a save's moves
replayed backward, no custom given a parent, the ending blaming the valve whenever it was turned in
the real cause's year, and the unfinished note erased on taking the keys. README.md now names those
gaps.
