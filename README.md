# Do Not Touch the Valve

A game in one web page, drawn in HTML and SVG. You play the ten keepers of a waterworks, from 1900
to 2000. The pipes answer what you do five to nine years later, and the staff blame whatever you did
last. Their hunches harden into habits and then rituals, and the cellar slowly becomes a shrine. At
the end the works are dug up, and the handbook's family tree is laid over the real pipes.

    stet run --watch    # serves it at http://127.0.0.1:8080
    stet test
    stet prove

It's written in Stet, whose pages are experimental. It has only been tried in Chromium.

## How to play

- **Meet the trouble.** Each keeper makes five decisions, two years apart. Keep the water above 8,
  and the town grows. You may turn the valve in any of those years.
- **Deal with the handbook.** Defying a custom costs goodwill, and more as it hardens. You can
  *test* one for a fee, *preserve* it in your note, or *drop* it.
- **Find things out.** Once in each term, the analyst will say in what year a fresh sign was caused.
- **Leave three lines.** The logbook and the analyst's finding go with their keeper.

"How it works", on the page, has the figures. The game is saved in the browser as you go. Each works
number has its own plumbing and troubles, so give yours to a friend to have them play the same
century. At some works, the valve isn't connected to anything.

## The rules that it keeps

**The plumbing never changes its laws.** It's proved that no move changes a law or a past year, and
that every sign in the century showed exactly when its law says. That a law means "so many turns
after its deed", or "every so many turns", is only tested, and so is the drawing of laws from a
works number.

**Staff adopt a custom only from a coincidence that they witnessed.** It's proved that every custom
dates from a turn in which its deed was done and its sign then came, or went, and that its witness
was on the crew at the time. That they do adopt one, and which they pick, is only tested.

**Confidence follows their count.** It's confirmations ÷ (confirmations + failures + 1). It's proved
that the two counts cover every turn of a custom's life, that a confirmation never lowers confidence
and a failure never raises it, and that a surer custom never has a lower price. Which turns count as
a confirmation or a failure is only tested, and so is charging the price.

**Each successor receives exactly the three lines that you left.** It's proved that a note is three
lines, made to the letter from those given, that it's what the next keeper inherits, and that no
move alters an earlier one. Carrying the lines from the fields to the rules, through the browser's
storage and back to the screen, is only tested.

It's also proved that any of a trouble's three responses is accepted when there's no trial, however
poor the keeper, and that the deed which the ending finds behind a coincidence was really done, in
the turn that it gives. The gauges' sums, the verdicts, and all that the page says and draws are only
tested. Many of those tests compare it with a game that was worked out by hand.

## What the brief left open

- The handbook is the staff's, so a new keeper can read it, but isn't told where its customs came
  from. From the last keeper, they get only the note.
- The staff reason both ways. If the bell brings eels, then passing over the bell and seeing no eels
  is a confirmation. That's how a taboo hardens by being obeyed.
- A custom is forgotten at a handover once its witness has retired, unless it's a ritual or a line
  of the note states it. A note can keep a custom, but can't start or revive one.
- There's one custom to a deed, and room for six, though the valve can always make a seventh.
- A custom's parent is the custom that steered the keeper to its deed, or else the last one about
  that deed.
- All three lines have to be written, and each holds 90 characters.
- Nobody is dismissed. What can't be paid in money or goodwill is paid in water.

## The code

It's all in site/src.

| | |
|-|-|
| The rules | `century` is the game. It's built on `plumbing`, `lore` and `customs`, `notes`, `orders`, `gauges`, `events` and `calendar`. `reckoning` judges it afterward |
| The words | `phrases`, `stories`, `journal` and `epilogue` |
| The state | `session` and `draft` |
| The page | `app`, views/ and picture/ |

A save is a works number and a list of moves, which are replayed. So a change to the rules changes
any game that's in progress.

The page uses Stet's look, icons, dialogs, tooltips, data table, tree view and zoomable frame. It
leaves out extra/sortable, since the order of a note's lines has no effect and its rows are text
fields. It leaves out toasts, since a year's news has to stay until the next decision, and tabs,
since the ending is meant to be read from top to bottom.
