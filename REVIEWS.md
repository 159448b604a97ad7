# Reviews

## 2027-01-08, of 03ca632

Four bugs, none of them in the game's rules or in which works a link names.

### What was tried

All of it was on the built page, in Chromium.

- Eight random centuries, on works 1, 58, 417 and 9999, against a separate model. The dials, counts,
  theories, offers, findings, notes and the ending's tables agreed throughout, and all three
  responses were in view at 1366 by 800 in all 400 turns.
- Some thirty odd links, a dozen odd typed numbers, two links open at once, Back and Forward, and
  copying with the clipboard allowed, refused by the browser, and missing.
- Double clicks at six window sizes, odd Unicode in a note, typing through an input method, a save
  cut short, full and blocked storage, a killed browser, and very large endings.

### Bugs, worst first

**1. The ending's family tree can't be read once an ancestry is long.**
- *Input:* At 1366 by 800, open `?works=703`. In every turn, turn the valve and take the first
  response, and then drop the valve's custom if you can. Leave "a", "b" and "c" as each note.
- *Right:* Each row shows which custom it is. SPEC.md has the ending show the handbook's ancestry,
  and the panel says "Choose a custom here".
- *Seen:* The tree opens on rows that read "2… 1", "2…" and "2", and then seven with no text, the
  chosen one among them (nos. 26 to 29, 31, 32 and 35). Their text has no width, so scrolling can't
  show it. Rules are cut to a word or less from the 11th generation, and are gone from the 18th.
  It needs no drops: without them, works 134 has nos. 22 to 25 unreadable.

**2. With storage full, leaving a note erases the three lines that were already saved.**
- *Input:* On works 2, play to the first handover and write "one", "two" and "three". Fill the
  site's local storage with other keys, and reload: the lines are still there. Choose "Leave the
  note", and reload again.
- *Right:* The lines are in Agnes Thorne's note, or still on Ezra Tull's desk. A save that fails
  shouldn't destroy what was saved before it.
- *Seen:* The page says "Your changes couldn't be saved on this device", and shows Agnes the note.
  After the reload, Ezra is back at his desk in 1910, and all three lines are blank.

**3. An address with a user name and password opens a blank page.**
- *Input:* Serve the game behind basic authentication, and open `http://me:pw@HOST/?works=2`.
- *Right:* Works no. 2 begins. README.md says that the rest of the address is ignored.
- *Seen:* An empty page with no message, after a reload too, and a SecurityError in the console.
  It's the same without `?works=2`. The address works once `me:pw@` is taken out.

**4. On a phone, an ending with very many theories jumps back as it's scrolled.**
- *Input:* On works 1, before each turn take up three theories about the response that you'll choose,
  one for each delay, with the seven signs in rotation. Withdraw them after the turn. That gave 93
  theories. At 390 by 800, scroll down the ending, 250 pixels at a time.
- *Right:* The page moves steadily down, as it does with 51 theories, or at 1366 wide.
- *Seen:* In the table of theories, about every fourth step throws the page 250 to 725 pixels up.
  Thirteen steps gained 324 pixels in all.

### For the owner to decide

- **A killed browser loses moves without a word,** as README.md allows. With a move every six
  seconds, a game that was killed in 1908 came back in 1904.
- **A saved move that's refused is skipped without a word,** as README.md says, and can take later
  ones with it. With the second of five moves damaged by hand, a game from 1910 opened in 1902.
- **Agreeing to erase a century also erases lines that another tab wrote after the question was
  asked.** A move in that tab stops the erasing, but a line doesn't.
- **A no-break space doesn't count as a space in a rule.** "Do not touch the valve." with one between
  its words or at its end looks right, but preserves nothing. Pasted text can have them.
- **A successor's picture shows the last keeper's final signs,** though README.md says that they get
  only the note. On works 2, turn the valve in 1904, and Agnes Thorne sees 1909's brown water.

### What's called proved

Four slips were planted together in a copy, and all 143 claims were still proved: a save's moves
replayed backward, no custom given a parent, the ending blaming the valve whenever it was turned in
the real cause's year, and the unfinished note erased on taking the keys. README.md now names those
gaps.

## 2027-01-09, of fa1a9f0

Three more bugs, all in how the page moves or is laid out, and none in the game's rules. The code
hasn't changed since the review above, so its bugs are still open.

### What was tried

All of it was on the built page, in Chromium, with touch emulated for phones and tablets.

- The ending's stories of 117 customs in five centuries, one of them of the first edition. Each was
  chosen on the drawing. Its deed, its real cause and who handed it down agreed with the moves, the
  notes and the table of laws. Also dragging the drawing, sorting the theories, and the tree's keys.
- 75 positions, with the valve on and a trial where one could be held, at twelve window sizes from
  320 by 568 to 1920 by 950, measured for anything covered, cut off or too wide.
- Clicks while the page scrolls by itself, a held Enter, where the focus goes after each control,
  double clicks on a theory's buttons, and undo, which never brought back an earlier keeper's lines.
- Dark and high-contrast settings, a second tab acting on a half-made order, and a save of over 1,000
  moves on a processor slowed six times, where a move took 0.15 seconds.

### Bugs, worst first

**1. At a handover, a click that's meant for the analyst can erase a line of the note.**
- *Input:* At 1366 by 650, open `?works=2`, and write "one", "two" and "three". Ring the bell and
  turn the valve, serve lunch, drive the pumps, and ration the town. From the top of the page, clamp
  the leak. Point at the right end of "Ask the analyst", and click two seconds after the clamp.
- *Right:* The analyst is asked, or at worst nothing happens. Written words shouldn't be lost because
  the page moved by itself.
- *Seen:* After a second and a half the page scrolls 255 pixels, which puts "Rub out line 3" under
  the pointer. The click erases "three", and the analyst isn't asked. Neither Ctrl+Z nor a reload
  brings the line back. At 1536 by 730, 1440 by 790 and on a phone of 390 by 800, it's line 1 that
  goes. At 1366 by 800 the click only misses.

**2. Choosing a custom on the ending's drawing throws the page past what was chosen.**
- *Input:* Finish works 2 with the moves of `whole_century` in helpers.tests. On a phone that's held
  sideways, 844 by 390, tap no. 5 on the drawing.
- *Right:* The drawing stays in view, with that custom's real cause traced on it, or else its story
  is shown. The panel says to choose a custom "by its number on the drawing".
- *Seen:* The page jumps 1,060 pixels down to the family tree, and both the drawing and the story's
  text are off the top of the screen. That goes for 9 of the 19 customs, and the drawing is lost for
  all 19. At 1000 by 700 each choice jumps 609 to 853 pixels, which leaves the story but at most 200
  pixels of the drawing. At 1366 by 800 it moves by no more than 56.

**3. In a small window, the note covers the third response's costs.**
- *Input:* At 800 by 600, open `?works=417`. In every turn, turn the valve, test the handbook's first
  custom if there is one, and take the first response. Leave "a", "b" and "c" as each note. In 1922,
  stop before choosing the response.
- *Right:* All of "Serve a long lunch" can be read, as the other two can.
- *Seen:* "Your three lines" lies over the last 50 pixels of the trouble. It hides "You're 1 short.
  The water pays.", so lunch looks like the only response that can be afforded. Scrolling doesn't
  uncover it. The two overlapped in 26 of the 75 positions at this size, and slightly in two of them
  at 844 by 390 and at 1153 by 650.

### For the owner to decide

- **Rubbing out a line can't be undone, and trying to damages another.** Type "two" and "three" in
  lines 2 and 3, rub out line 2, click in it, and press Ctrl+Z. It stays blank, and line 3 is "thre".
- **A sideways phone hides the start of a long note.** At 844 by 390, with three full lines, a new
  keeper's arrival opens at its foot. Their name and the note's first words have to be scrolled to.
- **The keyboard's focus goes nowhere** after taking up a logbook's offer, or rubbing out a line.
