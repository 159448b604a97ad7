# Do Not Touch the Valve

A game in one web page, drawn in HTML and SVG. You play the ten keepers of a waterworks, from 1900
to 2000. The pipes answer what you do five to nine years later, and the staff blame whatever you did
last. Their hunches harden into habits and then rituals, and the cellar slowly becomes a shrine. At
the end the works are dug up, and the handbook's family tree is laid over the real pipes.

    stet run --watch    # serves it at http://127.0.0.1:8080
    stet test --scripts
    stet prove

It's written in Stet, whose pages are experimental. It has only been tried in Chromium.

## How to play

- **Meet the trouble.** Each keeper makes five decisions, two years apart. Keep the water above 8,
  and the town grows. You may turn the valve in any of those years.
- **Deal with the handbook.** Defying a custom costs goodwill, and more as it hardens. You can
  *test* one for a fee, *preserve* it in your note, or *drop* it.
- **Find things out.** Once in each term, the analyst will say in what year a fresh sign was caused.
- **Stake your name.** Hold a theory, do its deed, and you've forecast its sign.
- **Leave three lines.** The logbook and the analyst's finding go with their keeper.

"How it works", on the page, has the figures. The game is saved in the browser as you go. Each works
number has its own plumbing and troubles, so send a friend a link to have them play the same
century. At some works, the valve isn't connected to anything.

## Links to a works

- The bar shows the works number. "Copy link", there and on the ending, copies the page's address
  with `?works=417` in place of any query or fragment. If the browser refuses, the link is shown.
- Opening a link begins the century that typing its number would. The number is plain digits, from 1
  to 9999, with any leading zeros. If `works` is anything else, the page opens as it would without it,
  on whichever screen, and says so until that's dismissed or a century is begun or left. The first
  `works` counts, and the rest of the address is ignored.
- **A link asks before it erases a century,** even one at the same works, a finished one, or one that
  can't be read. Declining leaves it as it was, with its unfinished note. If the saved century is
  just the one that the link would begin, with no move made, it goes on and nothing is asked.
- A link is followed once, and its query is then taken out of the address. So a reload goes on with
  the game, or stays on the first screen after "Start over".

## Theories

- A theory names a deed, a sign and a delay: "Turning the valve brings brown water after 5 years." A
  keeper holds up to three different ones, and takes them up or withdraws them for nothing until the
  note is left.
- Each sign in the logbook offers the theories that would explain it by this keeper's own deeds. Once
  their analyst has examined a sign, only those with her delay are offered, or none if it keeps its
  own time. That goes for every showing of the sign in the term, since it has only one law.
- Doing a held theory's deed, or staging it for a trial, forecasts its sign, unless that would be
  after 1999. If the sign shows in that year, for any reason, the keeper earns 2 goodwill. If not, it
  costs 2, and the theory is given up. That's added to the rest of the turn before any dial's limit,
  and before the water pays a shortfall.
- A theory that's withdrawn, given up or left out of the note loses its open forecasts, for good and
  at no cost.
- The successor holds just the theories that the note states, whoever held them. The sentence has to
  be the whole line, is read as leniently as a custom's rule, and earns nothing. She sees only her
  own open forecasts, and hears of an inherited one when it's settled.
- The staff take no notice of theories.
- The ending lists each theory that made a forecast, even if none was ever settled. A pipe is proved
  if its right theory had a forecast come true.
- Theories came with the fourth edition of the rules. An older century has none anywhere.

## The rules that it keeps

The proofs are about the game's rules, its links, and when the page may erase a save. None is about
what the page draws or the browser stores. So for every rule below, these are only tested: that a
control makes the move that it names, that a saved game is replayed with its own number and edition
and all its moves in order, and all that the page says and draws. Those tests compare the page with a
game that was worked out by hand, and with the rules after each move of three others.

A *deed* is something that a keeper does, and a *sign* is something that comes from the pipes, such
as eels. An *edition* is a version of the rules.

**The plumbing never changes its laws.**
- *Proved:* No move changes a law or a past year, and a game has the laws of its works number.
  A sign that a deed causes always follows that deed after the same delay, and shows at no other
  time. A sign that comes by itself keeps exactly to its own interval.
- *Only tested:* Which laws and troubles a number draws. All 9,999 works are compared with a record.
  So are a hundred whole centuries of each edition and a saved game, so that a change which would
  alter games in progress is noticed.

**Until 2000, a keeper learns of the laws only by the signs and the analyst.**
- *Proved:* Two games that differ only in their plumbing accept the same moves, and stay alike until
  their signs differ. That includes their theories and forecasts. The analyst takes at most one sign
  in a term, is never wrong, and tells only its timing. The works can be dug up exactly when the
  last note has been left.
- *Checked by the compiler:* Outside the ending, nothing on the page reads a law except by way of a
  move or the analyst's finding, so a view has nothing else to put in a word, a class, a color or a
  shape. Only `session` makes moves, in the two functions that replay the save and add to it, and
  only `journal` asks for the finding, to word it and to narrow the logbook's offers. test/leaks.py
  plants twelve leaks, and sees each refused.
- *Only tested:* That those four functions are given the real game and not a made-up one, and that
  the ending is drawn only once the works are dug up. For each deed, a test compares the text of a
  first term's screens at two works that look alike, of which only one pipes that deed. A player who
  reads the source can of course work the laws out from the number.

**Staff adopt a custom only from a coincidence that they witnessed.**
- *Proved:* Every custom dates from a turn in which its deed was done and its sign then came, or
  went. Its witness was on the crew for both the deed and the sign, though in a game that was begun
  under the first edition, only for the deed. When a sign comes or a nuisance goes, they adopt
  exactly one custom, if one of the turn's deeds has none and there's room for it. No other move adds
  one.
- *Proved:* A custom keeps its belief, birth, witness and parent, and one that has ended never
  changes. It ends only by being disproved, dropped or forgotten, as the rules below say. If it has a
  parent in the family tree, that's about the same deed, or is a standing taboo that the keeper
  obeyed in choosing that deed.
- *Only tested:* That a custom is given a parent whenever it should have one. Which of several deeds,
  signs, witnesses or parents is picked. Whether a line of a note states a custom.

**Confidence follows their count.** It's confirmations ÷ (confirmations + failures + 1), and below
30% a custom is given up.
- *Proved:* That formula and that limit, which turns are a confirmation or a failure, and that the
  two counts are those of every turn in a custom's life. A confirmation never lowers confidence, a
  failure never raises it, and a surer custom never has a lower price.
- *Only tested:* That the handbook shows those figures.

**Customs are costly to defy.** The price is 1 goodwill, 2 from 60% confidence, and 4 from 75%.
- *Proved:* A turn does just the deeds that were ordered or staged for a trial. Within their limits
  of 0 and 20, it moves the dials by exactly its response, its signs, the upkeep, any trial's fee,
  its settled forecasts, and the price of each custom that it defies, apart from one on trial. The
  whole price is lost in goodwill or water, unless one of those dials would have been full, or the
  water runs out.
- *Proved:* Dropping a custom costs the same price, and is refused to a keeper who can't pay it. A
  note earns 2 goodwill for each standing custom that it's found to state, until that dial is full,
  and moves no other dial.
- *Only tested:* The figures for each deed and sign, and the costs that the buttons show.

**Each successor receives exactly the three lines that you left, and the page never shortens one.**
- *Proved:* Any three lines of up to 90 characters, none of them blank, make a note, to the letter.
  It's what the next keeper inherits, and no move alters an earlier one. A longer line is counted as
  over by just the number of characters that have to go.
- *Only tested:* Carrying the lines from the fields to the rules, through the browser's storage and
  back to the screen. That's tried with odd spaces, capitals, quotes, accents, emoji and lines that
  are too long, and with two tabs. A `tested claim` compares the draft with its note after every
  event of every page test.

**A forecast is settled at most once, in its own year, and only by whether its sign showed.**
- *Proved:* A turn makes one forecast for each held theory whose deed it does, unless that's for
  after 1999, and no other move makes or settles one. An open forecast is settled in its year, by
  whether its sign showed, for 2 goodwill either way. Just the theories that fail are given up. A
  forecast lapses exactly when its theory is no longer held, and one that has been settled or has
  lapsed never changes. A right theory never fails.
- *Proved:* A keeper holds at most three different theories. Until the last note has been left, they
  can take up any other while there's room, or withdraw one, and that moves no dial and no custom.
  The logbook offers a theory only if it explains the sign by a deed that this keeper did.
- *Only tested:* That the logbook offers all of those, and follows the analyst. What the page says of
  forecasts, and the ending's counts, verdicts and seals. The rules are also compared with a plain
  model, over whole centuries.

**A theory reaches the next keeper only through the three lines.**
- *Proved:* The successor holds exactly the theories that the lines are found to state. Their open
  forecasts go on, and the rest lapse. A keeper's list of open forecasts has just those that were
  made in their own term.
- *Only tested:* Which theory a line states, which is tried on all 273. That the page shows no more
  than that list, by comparing a successor's screens with and without an inherited forecast.

**A century is erased only after you've agreed to lose that very century.**
- *Proved:* The page's one saving function never erases a readable century, or any of its moves,
  until you've answered yes to a question.
- *Checked on every save, and tested:* That the save is still the one that was asked about. Two
  centuries with the same works, edition and moves count as one.
- *Only tested:* What each question says, that a link asks about a save that can't be read, and that
  no control writes the save some other way. Keeping an unfinished note is only tested too, since
  it's saved apart from the century.

**A save that fails never costs you words that were already saved.**
- *Only tested:* Chromium's real storage is filled and partly freed, while keepers write, decide,
  hand over, follow links and reload. After each step, the saved lines have to be those of the keeper
  whom a reload would bring back, and only that keeper's writing may have changed them.

**The page scrolls only when you scroll it, or at once on something that you did.**
- *Only tested:* The page is watched for six seconds after each of some twenty presses, after a
  reload and after another tab's move. Each of an ending's 19 customs is chosen on the drawing, at
  four window sizes.
- *Known to fail:* On a phone, a table of some ninety theories can jump back as it's scrolled. That's
  in REVIEWS.md, with the other findings that the owner has left alone.

**Every custom can be read in the family tree, and nothing covers a response.**
- *Only tested:* Each row of four centuries' trees, of up to 24 generations, is compared with its
  custom and measured. Four crowded troubles are measured at 56 window sizes.

**A link leads to the same plumbing and troubles as its number does.**
- *Proved:* A link's `works` names a works exactly when it's plain digits for 1 to 9999, and then it
  names that one. The number that's written into a link is read back as itself.
- *Only tested:* Finding `works` in the address, and that the century which is then begun is saved
  and shown just as the typed number's is.

**A copied link tells a friend the works number, and nothing that you did or wrote.**
- *Proved:* The page copies nothing but a link that's made from an address and a works number. That
  link is the address up to its query or fragment, and then only `?works=` and the number.
- *Only tested:* That those are the page's own address and this century's number, and what's shown
  once the browser has copied or refused. The refusal is tested with a stand-in for the clipboard.

**A game that's in progress comes out as it would have.**
- *Proved:* No move changes a game's edition. Before the fourth, no theory is ever held and no
  forecast made.
- *Only tested:* That an earlier edition's rules haven't changed, by the recorded centuries and by
  trying each wording of each rule in each edition.

**A keeper can always act.**
- *Proved:* Any of a trouble's three responses is accepted, however poor the keeper, with or without
  a trial of any standing custom, and is judged as a response to that trouble. The analyst takes any
  fresh sign if she's had none in that term.

**The ending says what really caused each coincidence.**
- *Proved:* The deed that it blames was done in the turn that it gives. It blames no deed exactly
  when the sign comes by itself.
- *Only tested:* That this is the deed which caused the sign. The verdicts, and who handed a custom
  down.

A tab doesn't save over what it hasn't shown. If another tab has changed the game, it won't move,
begin or abandon, and if another has rewritten a line, it won't change that line or leave the note.
It catches up instead. That's checked on every save, and tested.

## What the brief left open

- The handbook is the staff's, so a new keeper can read it, but isn't told where its customs came
  from. From the last keeper, they get only the note.
- A successor's picture shows the works as she finds them, with last year's signs.
- The staff reason both ways. If the bell brings eels, then passing over the bell and seeing no eels
  is a confirmation. That's how a taboo hardens by being obeyed.
- A custom is forgotten at a handover once its witness has retired, unless it's a ritual or a line
  of the note states it. A note can keep a custom, but can't start or revive one.
- A custom's witness is whoever had the night watch. If they were hired after the nuisance whose going
  they noticed, it's the other junior.
- There's one custom to a deed, and room for six, though the valve can always make a seventh.
- A custom's parent is the custom that steered the keeper to its deed, or else the last one about
  that deed. Staging a deed for a trial is neither choosing it nor obeying its custom.
- A valve that's only staged for a trial is suspected last, as any staged deed is.
- All three lines have to be written, and each holds 90 characters. A field keeps all that's typed or
  pasted, but a longer line is marked with how many it's over, and the note can't be left until it
  fits. Characters are Unicode code points. So a plain emoji is one, but one that's made of several,
  such as a flag or a family, counts as several.
- A line states a custom if the whole of it is the rule. Capitals, spaces at either end and one final
  stop or "!" are overlooked, and a run of spaces counts as one. A taboo may begin "Never", "Do not"
  or "Don't", with a straight or a curly apostrophe, and the valve's may say "touch the valve" or
  "turn the valve". A custom earns its goodwill once, however many lines state it.
- Only an ordinary space counts as a space between a rule's words. A no-break space doesn't.
- In a century of the first or second edition, only the handbook's own words and spacing state a
  custom, though capitals, the ends and the stop are overlooked there too.
- The lines that the desk offers are picked and unpicked to the letter. It's the desk's summary and
  the handbook's Preserve buttons that say what a line states.
- Rubbing out a line can't be undone.
- Nobody is dismissed. What can't be paid in money or goodwill is paid in water.
- A defiance or a forecast that all three responses share is said once, above them. Each response's
  figures still include it.
- The logbook is listed newest first. The lines that the desk offers from it are still oldest first.
- A term's last decision scrolls the page at once, if that's needed to show "Your ten years are up"
  at the head of the desk, and no further.
- At 1366 by 800, all three responses are in view. The picture shrinks when they need its room. In a
  smaller window the page then grows, and is scrolled down to read the rest.
- The family tree indents a custom under its parent as far as the fourth generation. A later one's
  row names its parent instead, as in "from no. 24". A rule that's too long for its row wraps.
- Choosing a custom on the drawing scrolls the family tree's own box to its row, and never the page.
- On a phone, the ending's drawing opens at full size, and is dragged to see the rest.

## Saving and erasing

- "Start over", both of the ways out of the ending, and a link that's opened over a saved century ask
  first, and say what will be lost. If another tab changes the game while the question is open,
  accepting erases nothing, and this tab catches up.
- Agreeing to erase a century gives up its unfinished note too, whichever tab wrote it.
- If a save can't be read, the first screen says so until a new century is begun, which replaces it.
  A tab that already had the game open plays on, and saves it afresh.
- If the browser has no room, the page says so and the game plays on. While a new keeper's arrival
  or a new century is unsaved, so are her lines, and a reload brings back the last saved keeper with
  the lines that they had. Her lines are saved with the first move that there's room for.
- A build can't read a century that was begun under a later edition than its own.
- A saved move that the rules refuse is skipped.
- A browser that's killed may lose its last minute of play.

## The code

It's all in site/src.

| | |
|-|-|
| The rules | `century` is the game. It's built on `plumbing`, `lore` and `customs`, `theories`, `notes`, `orders`, `gauges`, `events`, `calendar` and `editions`. `secrecy` proves that it hides the laws, and `reckoning` judges it afterward. `links` reads and writes a link to a works |
| The words | `phrases`, `stories`, `journal` and `epilogue` |
| The state | `session` and `draft` |
| The page | `app`, views/ and picture/ |

A save is a works number, an edition of the rules and a list of moves, which are replayed. A game is
played out under the edition that it was begun in. So a change that alters how games come out needs
a new edition, and the records in plumbing.tests, century.tests and theories.tests are there to say
when.

The claims have `spec` functions of their own, with the figures written out. They repeat the code on
purpose, so that a slip in either is caught. Don't merge the two.

The page uses Stet's look, icons, dialogs, toasts, tooltips, data table, tree view and zoomable
frame. The tree view's state, keys and rows are used, but not its `Rows`, which scrolls the whole
page to a chosen row. It leaves out extra/sortable, since the order of a note's lines has no effect
and its rows are text fields. It leaves out the combobox, since none of a theory's parts has more
than 13 choices, and a plain select shows them all. It leaves out tabs, since the ending is meant to
be read from top to bottom. A year's news isn't a toast, since it has to stay until the next
decision.
