import test_tabs { BrowserTab, css, wait }
import ../century { Century, Move }
import ../events { Deed, Turn }
import ../gauges { Gauges }
import ../helpers {
  busy_century, choose, meet, moves_until, open_game, put_together, readings, saved_moves,
  theorizing_century, write_note,
}
import ../journal
import ../phrases
import ../plumbing { Plumbing }

with test_tabs

// The troubles and signs of a first term, for a keeper who takes each response in turn.
fn history_at(number: Int) -> List<Turn> {
  var game = Century(number)
  while game.phase() is :trouble(trouble) {
    expect game.play(meet(trouble.responses()[game.turn() % 3]))
  }

  game.lore.turns
}

// Two works that show their first keeper the same troubles and signs, though the deed is piped at
// one and does nothing at the other.
fn lookalikes(deed: Deed) -> (Int, Int) {
  var piped = Map<List<Turn>, Int>(), idle = Map<List<Turn>, Int>()
  for number in 1..=9999 {
    seen = history_at(number)
    edit kind = if Plumbing(number).signs_from(deed).is_empty() { idle } else { piped }
    kind[seen] = number
    if piped.get(seen) is some(one) and idle.get(seen) is some(other) { return (one, other) }
  }

  panic("no two works look alike")
}

fn screens_at(number: Int) -> List<Text> {
  tab = open_game([], number: number)
  var screens = List<Text>()
  for turn in history_at(number) {
    tab.click(css(".valve"))
    screens.push(tab.screen())
    tab.click(css(".valve"))
    choose(tab, turn.deeds[0])
    screens.push(tab.screen())
  }

  tab.close()

  // The bar gives the works number, which is the one thing that may differ.
  screens.map(screen => screen.replace("Works no. {number} ", "Works no. N "))
}

// A first term has every trouble, so every deed is on offer in it.
test "nothing on the screen tells a deed that's piped from one that isn't" {
  set_time_limit(120s)
  (piped, idle) = lookalikes(Deed.all[each(0..Deed.all.size)])
  expect screens_at(piped) == screens_at(idle)
}

fn make_by_hand(tab: BrowserTab, move: Move) {
  match move {
    :meet(given) => {
      if given.turns_valve { tab.click("Turn the valve as well") }
      if given.trial is some(deed) { tab.click(css("#custom-{deed.name} .test")) }
      choose(tab, given.response)
    }
    :drop(deed) => {
      tab.click(css("#custom-{deed.name} .drop"))
      tab.click("Strike it out")
    }
    :analyze(sign) => tab.click("Ask the analyst about {phrases.noun(sign)}")
    :hand_over(note) => {
      write_note(tab, note.lines)
      tab.click("Leave the note")
      expect tab.texts(css("dialog .letter li")) == note.lines
      tab.click("Take the keys")
    }
    :take_up(theory) => {
      put_together(tab, theory)
      tab.click("Take it up")
    }
    :withdraw(theory) => {
      tab.click("Withdraw “{phrases.sentence(theory)}”")
      wait(1s)
    }
  }
}

fn expect_handbook(tab: BrowserTab, game: Century) {
  entries = game.lore.handbook().flat_map(custom => {
    (confirmed, failed) = (Int(custom.confirmations), Int(custom.failures))
    percent = 100 * confirmed / (confirmed + failed + 1)
    (stage, price) = if percent < 60 {
      ("hunch", 1)
    } else if percent < 75 {
      ("habit", 2)
    } else {
      ("ritual", 4)
    }

    [
      phrases.rule(custom.belief),
      "{stage} {percent}%",
      "{confirmed} confirmed, {failed} failed",
      "Drop (−{price})",
    ]
  })

  expect tab.texts(css(".custom h3, .custom .stage, .custom .count, .custom .drop")) == entries
}

// Only the present keeper's own turns are reported, and a finding only beside its own sample.
fn expect_report(tab: BrowserTab, game: Century) {
  term = game.lore.turns[5 * game.keeper()..]
  signs = term.last()?.signs else []
  expect tab.texts(css(".happening strong")) == signs.map(sign => Text(phrases.news(sign)))
  expect tab.count(css(".logbook li")) == term.sum(turn => 1 + turn.signs.size)

  is_fresh = not term.is_empty() and game.samples.last()?.turn == game.turn() - 1
  expect tab.count(css(".report .finding")) == Int(is_fresh)
  expect tab.texts(css(".logbook .finding")).first() == journal.finding(game)
}

// Each theory that's held, and then the years of the forecasts that this keeper awaits from it.
fn expect_notebook(tab: BrowserTab, game: Century) {
  var entries = List<Text>()
  for theory in game.stakes.held {
    entries.push(phrases.sentence(theory))
    years = game.stakes.forecasts
      .filter(
        made => made.theory == theory and made.outcome == :open and made.made / 5 == game.keeper()
      )
      .map(made => "{1901 + 2 * made.due()}")
    if not years.is_empty() { entries.push("Forecast for {phrases.listed(years)}") }
  }

  expect tab.texts(css(".theory, .awaited")) == entries
}

test "every kind of move is saved as it was given, and the page then shows what the rules say" {
  set_time_limit(120s)
  (number, has_theories) = each((101, false), (9999, false), (2, true))
  moves = if has_theories { theorizing_century(number) } else { busy_century(number) }
  tab = open_game([], number: number)
  var game = Century(number)

  // The last note leads to the ending, which has tests of its own.
  for at, move in moves_until(:desk(2000), moves) {
    make_by_hand(tab, move)
    expect game.play(move) and saved_moves(tab) == moves[..at + 1]
    Gauges { water, money, goodwill, people } = game.gauges
    expect readings(tab) == ["{water}", "{money}", "{goodwill}", people.with_commas()]
    expect tab.texts(css(".letter li")) == game.inherited_note().lines
    expect_handbook(tab, game)
    expect_report(tab, game)
    expect_notebook(tab, game)
  }
}
