# Do Not Touch the Valve

This is a game about how coincidences harden into rituals. You play the ten keepers of a waterworks,
from 1900 to 2000, and each may leave the next only three lines. The pipes answer what you do five
to nine years later, but the staff blame whatever you did last, and make a custom of it. At the end
the works are dug up, and the family tree of their customs is laid over the real pipes.

It's one web page of HTML and SVG, written in Stet, whose pages are experimental. It has only been
tried in Chromium.

## A first turn

Run this in the project's folder:

    stet run

1. Open http://127.0.0.1:8080/?works=2 in a browser that has no saved game. You are Ezra Tull, and
   the founder's note ends "Do not touch the valve."
2. Press "Take the keys". The trouble is "1900: A quiet year". You have 11 water, 10 money and 10
   goodwill, and a town of 4,000.
3. Switch on "Turn the valve as well", and press "Ring the works bell".

It's now 1902. You have 11 water, 10 money and 12 goodwill, the town is 4,150, and the news says:

> There were eels in the mains.
>
> Maud is sure that turning the valve brings eels. New custom: “Do not touch the valve.”

Maud is wrong, but it will take you some years to find that out. "How it works", on the page, has
the rest of the figures. To check the program, run `stet prove` and `stet test --scripts`.

## The rules of the game

A *deed* is something that a keeper does, and a *sign* is something that comes from the pipes, such
as eels. Each works number, from 1 to 9999, has its own plumbing and troubles.

### Turns and pipes

- Each keeper meets five troubles, two years apart, with one of three responses, and may turn the
  valve as well. The town grows while the water is above 8.
- The dials run from 0 to 20. Nobody is dismissed, since what can't be paid in money or goodwill is
  paid in water.
- Each sign has one law. It either follows a deed after a fixed delay, or comes by itself at a fixed
  interval. At some works, the valve isn't connected to anything.
- Once in each term, the analyst will say when a fresh sign was caused, or how often it comes.

### Customs

- When a sign comes or a nuisance goes, the staff adopt a custom about one of the turn's deeds.
  There's one custom to a deed, and room for six, though the valve can always make a seventh.
- The custom's witness is whoever had the night watch. If they were hired after the nuisance whose
  going they noticed, it's the other junior.
- The staff reason both ways. If the bell brings eels, then passing over the bell and seeing no eels
  is a confirmation, so a taboo hardens by being obeyed.
- Confidence is confirmations ÷ (confirmations + failures + 1), and below 30% a custom is given up.
- Defying or dropping a custom costs 1 goodwill for a hunch, 2 for a habit (from 60%) and 4 for a
  ritual (from 75%). A keeper who can't pay can't drop it. Testing it costs 2 money, and offends
  nobody.
- A deed that's only staged for a trial, even the valve, is suspected last. Staging it is neither
  choosing it nor obeying its custom.
- A custom's parent is the custom that steered the keeper to its deed, or else the last one about
  that deed.

### The note

- All three lines have to be written, and each holds 90 characters. A longer line is kept whole and
  marked with how many it's over, and the note can't be left until it fits. Characters are Unicode
  code points, so a plain emoji is one, and a flag or a family is several.
- The successor gets those lines to the letter, and neither the logbook nor the analyst's finding.
  She can read the staff's handbook, but isn't told where its customs came from. Her picture shows
  the works as she finds them, with last year's signs.
- A custom is forgotten at a handover once its witness has retired, unless it's a ritual or the note
  states it. Each standing custom that's stated earns 2 goodwill, however many lines state it. A
  note can't start or revive one.
- A line states a custom or a theory if the whole of it is that sentence. Capitals, spaces at either
  end and one final stop or "!" are overlooked, and a run of spaces counts as one. A no-break space
  isn't a space.
- A taboo may begin "Never", "Do not" or "Don't", with a straight or a curly apostrophe, and the
  valve's may say "touch the valve" or "turn the valve".

### Theories

- A theory is the keeper's own, and the staff take no notice of it. It names a deed, a sign and a
  delay: "Turning the valve brings brown water after 5 years." A keeper holds up to three different
  ones, and takes them up or withdraws them for nothing until the note is left.
- Each sign in the logbook offers the theories that would explain it by this keeper's own deeds.
  Once the analyst has examined a sign, each of its showings in the term offers only those with her
  delay, or none if it comes by itself.
- Doing a held theory's deed, or staging it for a trial, forecasts its sign, unless that would be
  after 1999. If the sign shows in that year, for any reason, the keeper earns 2 goodwill. If not,
  it costs 2, and the theory is given up. That's added to the rest of the turn before any dial's
  limit, and before the water pays a shortfall.
- The successor holds just the theories that the note states, whoever held them, and those lines
  earn nothing. Their open forecasts go on, but she sees only her own, and hears of an inherited one
  when it's settled.
- A theory that's withdrawn, given up or left out of the note loses its open forecasts, for good and
  at no cost.
- The ending lists each theory that made a forecast, even if none was ever settled. A pipe is proved
  if its right theory had a forecast come true.

### Editions

An *edition* is a version of the rules, and a century is played out under the one that it was begun
in. The rules above are the fourth's. Before the fourth, there are no theories anywhere. Before the
third, only the handbook's own words and spacing state a custom, though capitals, the ends and the
stop are overlooked. In the first, the night watch is always the witness.

## The rules of the page

### Saving

- The browser saves the century at each move, and the unfinished note as it's typed. If it's killed,
  it may lose its last minute of play.
- If the browser has no room, the page says so and the game plays on. While a new keeper's arrival
  or a new century is unsaved, so are her lines, and a reload brings back the last saved keeper with
  the lines that they had. Her lines are saved with the first move that there's room for.
- If a save can't be read, as when it's from a later edition, the first screen says so until a new
  century replaces it. A tab that already had the game open plays on, and saves it afresh. A saved
  move that the rules refuse is skipped.
- "Start over", both ways out of the ending, and a link all ask before they erase a century, and say
  what will be lost. Declining keeps the century and its unfinished note. Agreeing gives up both,
  whichever tab wrote the note.
- A tab doesn't save over what it hasn't shown, but catches up instead. If another tab has changed
  the game, even while a question is open, this one won't move, begin or erase. If another has
  rewritten a line, this one won't change that line or leave the note. Two centuries with the same
  works, edition and moves count as one.

### Links

- The bar shows the works number. "Copy link", there and on the ending, copies the page's address
  with `?works=417` in place of any query or fragment. If the browser refuses, the link is shown.
- Opening a link begins the century that typing its number would. The number is plain digits, with
  any leading zeros. The first `works` counts, and the rest of the address is ignored.
- If `works` names no works, the page opens as it would without it, on whichever screen, and says so
  until that's dismissed or a century is begun or left.
- A link asks about any saved century, even one at the same works, a finished one, or one that can't
  be read. But if that's just the century that it would begin, with no move made, it goes on
  unasked.
- A link is followed once, and its query is then taken out of the address. So a reload goes on with
  the game, or stays on the first screen after "Start over".

### Layout

- A defiance or a forecast that all three responses share is said once, above them. Each response's
  figures include it.
- Nothing covers a response. At 1366 by 800 all three are in view, and the picture shrinks when they
  need its room. In a smaller window the page then grows.
- The logbook is listed newest first, and the lines that the desk offers from it are oldest first.
- The desk's offered lines are picked and unpicked to the letter. It's the desk's summary and the
  handbook's Preserve buttons that say what a line states. Rubbing out a line can't be undone.
- The page scrolls only when you scroll it, or at once on something that you did. A term's last
  decision scrolls it just as far as is needed to show "Your ten years are up". Choosing a custom on
  the drawing scrolls only the family tree's own box.
- Every custom can be read in the family tree, where a long rule wraps. Rows are indented under
  their parents as far as the fourth generation, and a later one names its parent, as in "from no.
  24".
- On a phone, the ending's drawing opens at full size, and is dragged to see the rest.

## Known faults

- An address with a user name and password opens a blank page.
- On a phone, an ending with some ninety theories or more jumps back as it's scrolled.
- Ctrl+Z after rubbing out a line undoes typing in another.
- A sideways phone opens a long note at its foot.
- The focus goes nowhere after rubbing out a line or taking up an offer.

## What's proved, and what's only tested

The proofs are about the game's rules, its links, and when the page may erase a save. None is about
what the page draws or the browser stores. So it's only tested that a control makes the move that it
names, that a save is replayed with its own number, edition and moves, and that the page says and
draws what it should. Those tests compare the page with a game that was worked out by hand, and with
the rules after each move of three others.

**The plumbing never changes its laws.** It's proved that a game has the laws of its works number,
that no move changes a law or a past year, and that each sign shows exactly when its law says. Which
laws and troubles a number draws is only tested, against a record of all 9,999 works.

**Until 2000, a keeper learns of the laws only by the signs and the analyst.** It's proved that two
games which differ only in their plumbing accept the same moves, and stay alike until their signs
differ. It's also proved that the analyst takes at most one sign in a term, is never wrong, and
tells only its timing, and that the works can be dug up exactly when the last note has been left.

The compiler checks that, outside the ending, the page reads a law only by way of a move or the
analyst's finding, in two functions of `session` and two of `journal`. test/leaks.py plants twelve
leaks, and sees each refused. It's only tested that those functions are given the real game, and
that the ending waits for the digging. A player who reads the source can of course work the laws
out.

**Staff adopt a custom only from a coincidence that they witnessed.** It's proved that every custom
dates from a turn in which its deed was done and its sign then came or went, and that its witness
was on the crew for both, or in the first edition for the deed. When a sign comes or a nuisance
goes, they're proved to adopt exactly one custom, if one of the turn's deeds has none and there's
room. No other move adds any.

It's also proved that a custom keeps its belief, birth, witness and parent, ends only by being
disproved, dropped or forgotten, and then never changes, and that any parent is about the same deed,
or is a standing taboo that the keeper obeyed. It's only tested that a custom gets a parent whenever
it should, and which of several deeds, signs, witnesses or parents is picked.

**Confidence follows their count.** The formula, its limit and which turns confirm or fail a custom
are proved, and so is that the counts are those of every turn in a custom's life. It's also proved
that a confirmation never lowers confidence, a failure never raises it, and a surer custom never has
a lower price.

**A keeper can always act, and pays for it.** It's proved that any of a trouble's responses is
accepted, with or without a trial of any standing custom, and that the analyst takes any fresh sign
if she's had none that term. A turn is proved to do just the deeds that were ordered or staged, and
to move the dials by exactly its response, signs, upkeep, fee, forecasts and defiances. It's proved
that the whole price of a defiance is lost, unless goodwill or water would have been full or the
water runs out, and that a drop and a note move no dial but the goodwill, and that by just what the
rules above say. The figures for each deed and sign are only tested.

**Each successor receives exactly the three lines that you left.** It's proved that any three lines
which fit make a note to the letter, that the next keeper inherits it, and that no move alters an
earlier one. A longer line is proved to be counted as over by just what has to go. Carrying the
lines from the fields, through storage and back to the screen is only tested, as is which custom or
theory a line states.

**A forecast is settled at most once, in its own year, and only by whether its sign showed.** The
rules above for holding theories, and for making, settling and losing forecasts, are proved. It's
also proved that a right theory never fails, that the successor holds just the theories that the
lines are found to state, and that her list of open forecasts has just her own. It's proved that the
logbook offers a theory only if this keeper's deed would explain the sign, but only tested that it
offers all of those and follows the analyst. These rules are also compared with a plain model, over
whole centuries.

**The ending says what really caused each coincidence.** It's proved that the deed which it blames
was done in the turn that it gives, and that it blames none exactly when the sign comes by itself.
That this deed is the sign's cause is only tested, as are the verdicts, counts and seals, and who
handed a custom down.

**A game in progress comes out as it would have.** It's proved that no move changes a game's
edition, and that no theory is held or forecast made before the fourth. That an edition's rules
haven't changed is only tested, by a hundred recorded centuries of each, a saved game, and each
wording of each rule.

**A century is erased only after you've agreed to lose that very century.** It's proved that the one
function which saves a century never erases a readable one, or any of its moves, until you've
answered yes to a question. That no other tab has changed the century or a line meanwhile is checked
on every save, and tested. It's only tested that a link asks about an unreadable save, that no
control writes the save some other way, and that declining keeps the unfinished note.

**A save that fails never costs you words that were already saved.** This is only tested. Chromium's
real storage is filled and partly freed, while keepers write, decide, hand over, follow links and
reload.

**A link leads to the same works, and tells a friend nothing else.** It's proved that `works` names
a works exactly when it's plain digits for 1 to 9999, and that a number which is written into a link
is read back as itself. The page is proved to copy nothing but an address up to its query or
fragment, followed by `?works=` and a number. It's only tested that those are the page's address and
this century's number, and that opening the link begins that century.

**The layout and the scrolling are only tested,** by measuring the page in Chromium at many window
sizes, from 320 wide.

## The code

It's all in site/src.

| | |
|-|-|
| The rules | `century` is the game, and `promises` says what each of its moves does. It's built on `plumbing`, `lore`, `customs`, `theories`, `notes`, `orders`, `gauges`, `events`, `calendar` and `editions`. `secrecy` proves that it hides the laws, and `reckoning` judges it afterward. `links` reads and writes a link to one of the `works_numbers`. |
| The words | `phrases`, `stories`, `journal` and `epilogue` make the sentences. |
| The state | `saving` says what's saved when, and why. `session` replays the save and makes moves, and `draft` fills in the note. `plan` and `keys` hold what a tab never saves. |
| The page | `app` draws it, from views/ and picture/. Whatever erases a century has to ask through views/erasing. |
| The tests | Most lie beside the module that they test. scrolling.tests and two_tabs.tests cover the whole page, and helpers.tests has the games that they all share. |

A save is a works number, an edition and a list of moves, which are replayed. So a change that
alters how games come out needs a new edition, and the records in plumbing.tests, century.tests and
theories.tests are there to say when.

The claims' `spec` functions and the tests' plain models repeat the code on purpose, so that a slip
in either is caught. Don't merge them with it.

The page uses Stet's look, icons, dialogs, toasts, tooltips, data table, tree view and zoomable
frame. It leaves out these parts:
- The tree view's `Rows` would scroll the whole page to a chosen row.
- extra/sortable isn't needed, since the order of a note's lines has no effect, and its rows are
  text fields.
- The combobox isn't needed, since a plain select shows all 13 choices of a theory's longest part.
- Tabs would break up the ending, which is meant to be read from top to bottom.
- A toast won't do for a year's news, which has to stay until the next decision.
