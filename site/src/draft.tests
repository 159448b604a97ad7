import test_tabs { BrowserTab, css }
import ./helpers { draft_lines, first_term, open_game, write_note }

with test_tabs

const three_words: List<Text> = ["one", "two", "three"]
const blank: List<Text> = ["", "", ""]
const warning = "Your changes couldn't be saved on this device."

// How many characters Chromium keeps for a site, counting the keys.
const quota = 5 * 1024 * 1024

// Saves these lines, and fills the browser's real storage until just `room` characters fit. Unlike
// `set_storage_full`, that still lets a shorter value replace a longer one. It has to come before
// the page has saved anything, since the page then adds a key that a test can't see.
fn fill_storage(tab: BrowserTab, lines: List<Text>, room: Int = 0) {
  _ = tab.bounding_box(css("html"))  // This moves the test to Chromium.
  tab.set_frame_rate(2)
  tab.store(:local, "draft", json.encode(Draft { lines }))
  tab.store(:local, "other", "")
  used = tab.stored_keys(:local).sum(key => key.size + (tab.stored(:local, key) else "").size)
  tab.store(:local, "other", "x".repeat(quota - used - room))
}

test "a note that there's no room to leave is still on the desk after a reload" {
  set_time_limit(120s)
  tab = open_game(first_term())
  fill_storage(tab, three_words)
  tab.click("Leave the note")
  expect tab.has_text(css("[role=alert]"), warning) and tab.is_visible("You are Agnes Thorne")
  expect tab.texts(css("dialog .letter li")) == three_words and draft_lines(tab) == blank
  if each(false, true) {
    tab.click("Take the keys")
    tab.type("Line 1", "x")
    expect draft_lines(tab) == ["x", "", ""]
  }

  tab.reload()
  expect tab.texts(css(".year, .keeper")) == ["1910", "Ezra Tull, keeper 1 of 10"]
  expect draft_lines(tab) == three_words
}

test "with room, a note that's left is the successor's, and her own lines are saved" {
  tab = open_game(first_term())
  write_note(tab, three_words)
  tab.click("Leave the note")
  tab.reload()
  tab.click("Take the keys")
  expect tab.texts(css(".letter li")) == three_words and draft_lines(tab) == blank
  tab.type("Line 1", "x")
  tab.reload()
  expect draft_lines(tab) == ["x", "", ""]
}
