import random
import test_tabs { BrowserTab, css, open_tab }
import ./century
import ./helpers {
  choose, decide, draft_lines, first_term, meet, open_game, save_of, three_words, write_note,
}
import ./stories

with test_tabs

const unreadable = "A saved century couldn’t be read. Beginning a new one will replace it."

test "a save that can't be read leads to the first screen, which says so until a century is begun" {
  whole = save_of(first_term())
  damaged = each(
    Text(whole[..whole.size - 9]),
    `{"works":2,"moves":[{"hand_over":{"lines":["only one"]}}]}`,
    `{"works":2,"moves":[],"edition":"hundredth"}`,
    "",
  )
  tab = open_tab("/")
  expect not tab.is_visible(unreadable)
  tab.store(:local, "century", damaged)
  for _ in 0..2 {
    tab.reload()
    expect tab.is_visible(unreadable) and tab.stored(:local, "century") == damaged
  }

  is_full = each(false, true)
  tab.set_storage_full(is_full)
  tab.click("Begin the century")
  tab.click("Take the keys")
  tab.click("Start over")
  tab.click("Abandon it")
  expect tab.is_visible("Begin the century") and not tab.is_visible(unreadable)
  if not is_full {
    tab.reload()
    expect tab.is_visible("Begin the century") and not tab.is_visible(unreadable)
  }
}

test "a game that's open when its save is damaged goes on, and is saved afresh" {
  tab = open_game([])
  tab.store(:local, "century", "nonsense", is_heard: each(false, true))
  choose(tab, :bell)
  expect tab.stored(:local, "century") == save_of([meet(:bell)])
}

test "a saved move that the rules refuse is skipped, and the save isn't called unreadable" {
  tab = open_game([meet(:bell), meet(:clamp), meet(:lunch)])
  expect tab.texts(css(".year")) == ["1904"] and not tab.is_visible(unreadable)
}

test "a century can be begun, noted and abandoned over a save that can't be read or written" {
  tab = open_tab("/")
  tab.store(:local, "century", "nonsense")
  tab.store(:local, "draft", "nonsense")
  tab.reload()
  tab.set_storage_full(each(false, true))
  tab.click("Begin the century")
  tab.click("Take the keys")
  tab.type("Line 1", "Mind the eels")
  tab.click("Rub out line 1")
  expect tab.value("Line 1") == ""
  tab.click("Start over")
  tab.click("Abandon it")
  expect tab.is_visible("Begin the century")
}

test "the game goes on when the browser has no room to save it" {
  tab = open_game([])
  tab.set_storage_full(true)
  choose(tab, :bell)
  choose(tab, :lunch)
  expect tab.texts(css(".year")) == ["1904"]
}

test "a note reaches the successor when the browser has no room to save it" {
  tab = open_game(first_term())
  tab.type("Line 1", "a")
  tab.set_storage_full(true)
  tab.type("Line 2", "b")
  tab.type("Line 3", "c")
  tab.click("Leave the note")
  expect tab.texts(css("dialog .letter li")) == ["a", "b", "c"]
}

const blank: List<Text> = ["", "", ""]
const warning = "Your changes couldn't be saved on this device."

// How many characters Chromium keeps for a site, counting the keys.
const quota = 5 * 1024 * 1024

// Saves these lines, and fills the browser's real storage until not one more character fits.
// Unlike `set_storage_full`, that still lets a shorter value replace a longer one. It has to come
// before the page has saved anything, since the page then adds a key that a test can't see.
fn fill_storage(tab: BrowserTab, lines: List<Text>) {
  _ = tab.bounding_box(css("html"))  // This moves the test to Chromium.
  tab.set_frame_rate(2)
  tab.store(:local, "draft", json.encode(Draft { lines }))
  tab.store(:local, "spare", "x".repeat(5000))
  tab.store(:local, "other", "")
  used = tab.stored_keys(:local).sum(key => key.size + (tab.stored(:local, key) else "").size)
  tab.store(:local, "other", "x".repeat(quota - used))
}

fn make_room(tab: BrowserTab, characters: Int) {
  spare = tab.stored(:local, "spare") else panic("the storage wasn't filled")
  tab.store(:local, "spare", spare[characters..])
}

test "a note that there's no room to leave is still on the desk after a reload" {
  set_time_limit(120s)
  tab = open_game(first_term())
  fill_storage(tab, three_words)
  tab.click("Leave the note")
  expect tab.has_text(css("[role=alert]"), warning) and tab.is_visible("You are Agnes Thorne")
  expect tab.texts(css("dialog .letter li")) == three_words and draft_lines(tab) == blank
  if each(false, true) {
    tab.click("Take the keys")
    tab.type("Line 1", "x")
    expect draft_lines(tab) == ["x", "", ""]
  }

  tab.reload()
  expect tab.texts(css(".year, .keeper")) == ["1910", "Ezra Tull, keeper 1 of 10"]
  expect draft_lines(tab) == three_words
}

test "with room, a note that's left is the successor's, and her own lines are saved" {
  tab = open_game(first_term())
  write_note(tab, three_words)
  tab.click("Leave the note")
  tab.reload()
  tab.click("Take the keys")
  expect tab.texts(css(".letter li")) == three_words and draft_lines(tab) == blank
  tab.type("Line 1", "x")
  tab.reload()
  expect draft_lines(tab) == ["x", "", ""]
}

test "a successor who was never saved doesn't write over another tab's lines" {
  first = open_game(first_term())
  write_note(first, three_words)
  second = open_tab("/")
  first.set_storage_full(true)
  first.click("Leave the note")
  first.click("Take the keys")
  first.set_storage_full(false)
  first.type("Line 1", "x")
  expect draft_lines(second) == three_words

  second.click("Leave the note")
  second.click("Take the keys")
  second.type("Line 2", "y")
  decide(first)
  expect saved_lines(first) == ["", "y", ""] and draft_lines(first) == ["x", "", ""]
  expect first.has_text(css("[role=alert]"), warning)
}

type Step = write | decide | finish_term | follow_link | free(Int) | reload

fn take_step(tab: BrowserTab, step: Step, number: Int) {
  match step {
    :write => write_note(tab, [1, 2, 3].map(line => "Step {number}.{line}"))
    :decide => decide(tab)
    :finish_term => {
      while tab.count(css(".response")) > 0 { decide(tab) }
      tab.click("Leave the note")
    }
    :follow_link => {
      tab.visit("/?works={9000 + number}")
      tab.click("Erase it and begin")
    }
    :free(characters) => make_room(tab, characters)
    :reload => tab.reload()
  }

  if tab.is_visible("Take the keys") { tab.click("Take the keys") }
}

// The works and the keeper that a reload would bring back.
fn saved_desk(tab: BrowserTab) -> List<Text> {
  stored = json.decode<Save>(tab.stored(:local, "century") else panic("nothing is saved"))
  works = stored.works else panic("no century is saved")
  keeper = century.replay(works, stored.moves).keeper()
  ["{stories.keeper_name(keeper)}, keeper {keeper + 1} of 10", "Works no. {works}"]
}

fn shown_desk(tab: BrowserTab) -> List<Text> { tab.texts(css(".keeper, .works p")) }

fn saved_lines(tab: BrowserTab) -> List<Text> {
  json.decode<Draft>(tab.stored(:local, "draft") else panic("no lines are saved")).lines
}

// Each begins with full storage, after this many of Ezra's decisions.
const crowded_games: List<(Int, List<Step>)> = [
  (0, [:follow_link, :write, :decide, :reload]),
  (0, [:follow_link, :write, :free(1000), :decide, :reload]),
  (3, [:write, :finish_term, :write, :reload, :follow_link, :write, :reload]),
  (5, [:finish_term, :write, :finish_term, :write, :reload]),
  (5, [:finish_term, :write, :free(1000), :write, :reload]),
  (5, [:finish_term, :write, :free(1000), :decide, :write, :reload]),
  (5, [:finish_term, :free(1000), :decide, :reload]),
  (5, [:finish_term, :write, :free(1000), :finish_term, :write, :reload]),
  // There's then room for the note and a decision, but not for the successor's longer lines.
  (5, [:finish_term, :write, :free(100), :decide, :reload]),
]

test "a failed save costs no saved words, at a handover or at a link, and room puts it right" {
  set_time_limit(120s)
  (decisions, steps) = crowded_games[each(0..crowded_games.size)]
  expect_words_kept(decisions, steps)
}

test "a failed save costs no saved words, in any order of steps" {
  set_time_limit(120s)
  var dice = random.new(each(0..6))
  kinds: List<Step> = [
    :write,
    :write,
    :decide,
    :finish_term,
    :finish_term,
    :free(1 + dice.below(200)),
    :reload,
  ]
  steps = List.filled_by(12, _ => kinds[dice.below(kinds.size)])
  expect_words_kept(dice.below(6), steps + [Step.follow_link, :write, :reload])
}

// Whichever saves fail, the saved lines are the saved keeper's, and only her writing changes them.
fn expect_words_kept(decisions: Int, steps: [Step]) {
  tab = open_game(first_term()[..decisions])
  fill_storage(tab, three_words)

  for number, step in steps {
    (keeper, kept) = (saved_desk(tab), saved_lines(tab))
    (shown, written) = (shown_desk(tab), draft_lines(tab))
    if step == :decide and tab.count(css(".response")) == 0 { continue }
    if step == :finish_term and written.has("") { continue }
    take_step(tab, step, number)

    match step {
      :finish_term => expect tab.texts(css(".letter li")) == written and draft_lines(tab) == blank
      :follow_link => expect draft_lines(tab) == blank
      :reload => expect shown_desk(tab) == keeper and draft_lines(tab) == kept
      :decide | :free(_) => expect draft_lines(tab) == written
      :write => {}
    }

    if saved_desk(tab) == keeper and not (step == :write and shown == keeper) {
      expect saved_lines(tab) == kept
    } else if not tab.has_text(css("body"), warning) {
      expect saved_desk(tab) == shown_desk(tab) and saved_lines(tab) == draft_lines(tab)
    } else if saved_desk(tab) != keeper {
      expect saved_lines(tab) == blank or saved_lines(tab) == draft_lines(tab)
    }
  }
}
