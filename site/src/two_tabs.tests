// A tab doesn't save over what it hasn't shown, and catches up with what another has saved.
import test_tabs { css, open_tab, wait }
import ./helpers {
  Stop, busy_century, choose, draft_lines, first_term, hand_over, moves_until, open_game, save_of,
  saved_moves, whole_century, whole_century_until, write_note,
}

with test_tabs

test "two tabs play one game, and an order that's half given doesn't carry into another year" {
  first = open_game([])
  second = open_tab("/")
  second.click("Take the keys")
  second.click("Turn the valve as well")
  choose(first, :bell)
  expect second.texts(css(".year")) == ["1902"] and not second.is_checked("Turn the valve as well")
  choose(second, :lunch)
  expect first.texts(css(".year")) == ["1904"]
}

test "a tab that missed another's move catches up, and doesn't answer a trouble it never showed" {
  // The next two troubles are both droughts, so the rules alone would accept this order.
  tab = open_game(first_term()[..2])
  tab.click("Turn the valve as well")
  tab.store(:local, "century", save_of(first_term()[..3]), is_heard: false)
  choose(tab, :well)
  expect saved_moves(tab) == first_term()[..3] and tab.texts(css(".year")) == ["1906"]
  expect not tab.is_checked("Turn the valve as well")
}

test "a note that another tab has left isn't replaced, or followed by a second" {
  tab = open_game(first_term())
  write_note(tab, ["Too late", "Too late", "Too late"])
  moves = first_term() + [hand_over(["a", "b", "c"])]
  tab.store(:local, "century", save_of(moves), is_heard: false)
  tab.click("Leave the note")
  expect saved_moves(tab) == moves and tab.texts(css("dialog .letter li")) == ["a", "b", "c"]
}

test "two tabs write one note, and the successor finds it in both" {
  first = open_game(first_term())
  second = open_tab("/")
  first.type("Line 1", "From one")
  second.type("Line 2", "From the other")
  first.type("Line 3", "From one again")
  second.click("Leave the note")
  for tab in [first, second] {
    expect tab.texts(css("dialog .letter li")) == ["From one", "From the other", "From one again"]
    tab.click("Take the keys")
    expect draft_lines(tab) == ["", "", ""]
  }
}

test "a custom that hardens in another tab isn't dropped at a price that the keeper never saw" {
  first = open_game(first_term()[..3])
  second = open_tab("/")
  first.click(css("#custom-pumps .drop"))
  expect first.is_visible("It will cost you 1 goodwill.")
  choose(second, :ration)
  first.click("Strike it out")
  expect saved_moves(first) == first_term()[..4]
  expect first.texts(css("#custom-pumps .drop")) == ["Drop (−2)"]
}

test "a first screen that slept through a term doesn't begin a century over it" {
  tab = open_tab("/")
  tab.store(:local, "century", save_of(first_term()), is_heard: false)
  tab.click("Begin the century")
  expect saved_moves(tab) == first_term() and tab.texts(css(".year")) == ["1910"]
}

test "a rule isn't written over a line that another tab has just typed" {
  tab = open_game(first_term())
  tab.store(:local, "draft", `{"lines":["Mind the eels","",""]}`, is_heard: false)
  tab.click("Never drive the pumps.")
  expect tab.value("Line 1") == "Mind the eels"
}

test "a note isn't left by a tab that missed its rewriting" {
  tab = open_game(first_term())
  write_note(tab, ["First thoughts", "First thoughts", "First thoughts"])
  tab.store(:local, "draft", `{"lines":["a","b","c"]}`, is_heard: false)
  tab.click("Leave the note")
  expect saved_moves(tab) == first_term() and tab.value("Line 1") == "a"
  tab.click("Leave the note")
  expect saved_moves(tab) == first_term() + [hand_over(["a", "b", "c"])]
}

test "a tab that missed the whole handover catches up with the successor" {
  tab = open_game(first_term())
  write_note(tab, ["Words 1", "Words 2", "Words 3"])
  moves = first_term() + [hand_over(["Words 1", "Words 2", "Words 3"])]
  tab.store(:local, "century", save_of(moves), is_heard: false)
  tab.store(:local, "draft", `{"lines":["","",""]}`, is_heard: false)
  tab.click("Leave the note")
  expect saved_moves(tab) == moves and tab.is_visible("You are Agnes Thorne")
}

// Each control that writes to storage, with where to find it. The first is on the first screen.
const writers: List<(Stop?, List<Text>)> = [
  (none, ["Begin the century"]),
  (:trouble(1906), [css("#response-well")]),
  (:trouble(1906), ["Ask the analyst about brown water"]),
  (:trouble(1906), [css("#custom-pumps .drop"), "Strike it out"]),
  (:trouble(1906), ["Start over", "Abandon it"]),
  (:trouble(1906), [css("#custom-lunch .preserve")]),
  (:trouble(1906), [css("#custom-pumps .preserve")]),
  (:trouble(1906), ["Rub out line 1"]),
  (:trouble(1906), ["Put one together", "Take it up"]),
  (:desk(1910), ["Always clamp the leak."]),
  (:desk(1910), ["Never drive the pumps."]),
  (:ending, ["Keep another works", "Erase it"]),
  (:ending, ["Keep these again, knowing what you know", "Erase it and begin again"]),
]

test "no control in a frozen tab overwrites what was played and written meanwhile" {
  set_time_limit(120s)
  (stop, clicks) = writers[each(0..writers.size)]
  tab = if stop is some(reached) { open_game(whole_century_until(reached)) } else { open_tab("/") }
  tab.store(:local, "draft", `{"lines":["Never drive the pumps.","",""]}`)

  newer_game = save_of(moves_until(:trouble(1916), busy_century(7)), number: 7)
  newer_draft = `{"lines":["One","Two","Three"]}`
  tab.store(:local, "century", newer_game, is_heard: false)
  tab.store(:local, "draft", newer_draft, is_heard: false)
  for target in clicks { tab.click(target) }
  expect tab.stored(:local, "century") == newer_game and tab.stored(:local, "draft") == newer_draft
}

test "an ending that wakes to a century with fewer customs doesn't look for the one it had chosen" {
  set_time_limit(120s)
  tab = open_game(busy_century(4), number: 4)
  tab.click(css("#life-28 text"))
  tab.store(:local, "century", save_of(whole_century()), is_heard: false)
  tab.click("Keep another works")
  tab.click("Erase it")
  expect tab.texts(css(".story h2")) == ["18. Never clamp the leak."]
}

test "the first keeper of a century that another tab has begun is shown the founder's note" {
  tab = open_game([])
  tab.store(:local, "century", save_of([], number: 7))
  expect tab.is_visible("You are Ezra Tull")
}

test "a tab that's handed another century shows what it would after a reload" {
  set_time_limit(120s)
  stop: Stop = each(:arrival(1900), :trouble(1906), :desk(1910), :arrival(1910), :ending)
  tab = open_game(whole_century_until(stop))
  if tab.is_visible("Turn the valve as well") { tab.click("Turn the valve as well") }
  if stop == :ending { tab.click(css("#life-4 text")) }

  tab.store(:local, "century", save_of(moves_until(stop, busy_century(4)), number: 4))
  wait(1s)
  handed = tab.screen()
  tab.reload()
  wait(1s)
  expect handed == tab.screen()
}
