import test_tabs { BrowserTab, css, open_tab, wait }
import ../editions { Edition }
import ../helpers {
  Stop, choose, decide, first_term, meet, open_game, readings, save_of, whole_century,
  whole_century_until,
}
import ../notes

with test_tabs

const notice = "That link doesn’t name a works."

// The trouble that the first keeper finds, once they've read the founder's note.
fn first_trouble(tab: BrowserTab) -> Text {
  expect tab.texts(css("dialog .caption, dialog h2")) == ["1900", "You are Ezra Tull"]
  expect tab.texts(css("dialog .letter li")) == notes.founders_note().lines
  tab.click("Take the keys")
  tab.texts(css(".trouble h2")).join("")
}

// Where the tests' browser finds the page.
const site = "https://page.test"

// Copies the link, and gives all of it that follows the site's name.
fn copy_link(tab: BrowserTab) -> Text {
  tab.click("Copy link")
  expect tab.is_visible("Link copied") and tab.count(css("dialog")) == 0
  link = tab.copied() else panic("nothing was copied")
  link.strip_prefix(site) else panic("{link} isn't on the page's site")
}

test "a link begins its works with no click, and a reload goes on with it" {
  tab = open_tab("/?works=2")
  expect first_trouble(tab) == "1900: A quiet year" and tab.is_visible("Put one together")
  expect tab.texts(css("header .works p")) == ["Works no. 2"]
  tab.click("Turn the valve as well")
  choose(tab, :bell)
  for _ in 0..2 {
    expect tab.texts(css(".logbook .sign")) == ["1901 Eels"] and tab.count(css("dialog")) == 0
    expect readings(tab) == ["11", "10", "12", "4,150"]
    tab.reload()
  }
}

test "the first and the last works begin with their own troubles" {
  (number, trouble) = each((1, "1900: Drought"), (9999, "1900: An inspector calls"))
  expect first_trouble(open_tab("/?works={number}")) == trouble
}

test "a link begins the century that typing its number would, whatever else it holds" {
  typed = open_tab("/", browser: "other")
  typed.type("Works no.", "417")
  typed.click("Begin the century")

  query = each(
    "works=417",
    "works=0417",
    "from=chat&works=417",
    "works=417&networks=2#top",
    "works=417&works=2",
    "from=%zz%E0%A4&&works=417",
  )
  linked = open_tab("/?{query}")
  expect linked.stored(:local, "century") == typed.stored(:local, "century")
  expect linked.screen() == typed.screen() and not linked.is_visible(notice)
}

test "a link that names no works says so on the first screen, and saves nothing" {
  value = each("=0", "=10000", "=-3", "=4.5", "=eels", "=", "", "=+4", "=%2B4", "=%zz", "=%FF")
  tab = open_tab("/?works{value}")
  expect tab.is_visible(notice) and tab.stored_keys(:local).is_empty()
  tab.type("Works no.", "2")
  tab.click("Begin the century")
  expect first_trouble(tab) == "1900: A quiet year" and not tab.is_visible(notice)
}

test "an address without `works` opens the first screen, and says nothing" {
  tab = open_tab(each("/?from=chat", "/?networks=2", "/#works=2"))
  expect tab.is_visible("Begin the century") and not tab.is_visible(notice)
}

test "a link that names no works says so over a saved century, which goes on" {
  set_time_limit(120s)
  moves = whole_century_until(each(:arrival(1900), :trouble(1906), :ending))
  tab = open_game(moves)
  tab.visit("/?works=eels")
  expect tab.is_visible(notice) and tab.count(css(".office, .ending")) == 1
  expect tab.stored(:local, "century") == save_of(moves)
}

test "the notice waits for a tab that's in the background" {
  tab = open_tab("/?works=eels")
  tab.hide()
  wait(1m)
  tab.show()
  expect tab.is_visible(notice)
}

test "starting over leads from a link to the first screen, which stays" {
  // The second is a page whose address has a doubled slash.
  tab = open_tab(each("/?works=2", "/.//?works=2"))
  tab.click("Take the keys")
  tab.click("Start over")
  tab.click("Abandon it")
  for _ in 0..2 {
    wait(1m)
    expect tab.is_visible("Begin the century")
    tab.reload()
  }

  tab.type("Works no.", "417")
  tab.click("Begin the century")
  tab.click("Take the keys")
  expect tab.is_visible("Works no. 417") and copy_link(tab).ends_with("/?works=417")
}

const half_a_note = `{"lines":["Mind the eels","",""]}`

test "a link asks before it erases a century, at its own works or another" {
  set_time_limit(120s)
  (stop, edition): (Stop, Edition) = each(
    (:arrival(1900), :third),
    (:trouble(1906), :fourth),
    (:arrival(1910), :fourth),
    (:ending, :fourth),
  )
  moves = whole_century_until(stop)
  tab = open_game(moves, edition: edition)
  tab.store(:local, "draft", half_a_note)
  number = each(2, 417)

  tab.visit("/?works={number}")
  expect tab.is_visible("Erase your century, and begin works no. {number}?")
  expect tab.has_text(css("dialog"), "You have a century at works no. 2.")
  expect tab.count(css("dialog")) == 1
  tab.click("Keep my century")
  expect tab.is_visible("Take the keys") == (stop is :arrival(_))
  tab.reload()
  expect not tab.is_visible("Keep my century") and tab.stored(:local, "draft") == half_a_note
  expect tab.stored(:local, "century") == save_of(moves, edition: edition)

  tab.visit("/?works={number}")
  tab.click("Erase it and begin")
  expect tab.stored(:local, "century") == save_of([], number: number)
  expect first_trouble(tab).starts_with("1900") and tab.value("Line 1") == ""
}

test "a link that's opened again before any move asks nothing, and keeps the unfinished note" {
  first = open_tab("/?works=2")
  first.click("Take the keys")
  first.type("Line 1", "Mind the eels")
  second = open_tab("/?works=2")
  expect first_trouble(second) == "1900: A quiet year" and second.value("Line 1") == "Mind the eels"
}

test "a link asks before it replaces a save that can't be read" {
  later = `{"works":2,"moves":[],"edition":"hundredth"}`
  tab = open_tab("/")
  tab.store(:local, "century", later)
  tab.visit("/?works=2")
  expect tab.has_text(css("dialog"), "A saved century couldn’t be read.")
  tab.press("escape")
  expect tab.stored(:local, "century") == later and tab.is_visible("Begin the century")

  tab.visit("/?works=2")
  tab.click("Erase it and begin")
  expect first_trouble(tab) == "1900: A quiet year"
}

test "agreeing to a link doesn't erase what another tab has played since it asked" {
  first = open_game([meet(:bell)])
  second = open_tab("/?works=417")
  choose(first, :lunch)
  second.click("Erase it and begin")
  expect second.stored(:local, "century") == save_of([meet(:bell), meet(:lunch)])
  expect second.texts(css(".year")) == ["1904"]
}

test "a copied link has only the works number, and copying it changes nothing" {
  is_linked = each(false, true)
  tab = open_tab(if is_linked { "/?from=chat&works=0417" } else { "/?from=chat#top" })
  if not is_linked {
    tab.type("Works no.", "417")
    tab.click("Begin the century")
  }

  tab.click("Take the keys")
  for _ in 0..2 { decide(tab) }
  tab.type("Line 1", "Mind the eels")
  (dials, save) = (readings(tab), tab.stored(:local, "century"))
  expect copy_link(tab) == "/?works=417"
  expect tab.texts(css(".year")) == ["1904"] and tab.value("Line 1") == "Mind the eels"
  expect readings(tab) == dials and tab.stored(:local, "century") == save
}

test "the ending's link gives a friend the same works, with nothing of the century that was played" {
  set_time_limit(120s)
  link = copy_link(open_game(whole_century()))
  expect link == "/?works=2"
  friend = open_tab(link, browser: "friend")
  expect first_trouble(friend) == "1900: A quiet year"
  expect friend.is_visible("Its pages are blank. Give them time.")
}

test "the bar and its link follow a century that another tab has begun" {
  tab = open_game(first_term()[..2])
  tab.store(:local, "century", save_of([], number: 7))
  tab.click("Take the keys")
  expect tab.is_visible("Works no. 7") and copy_link(tab) == "/?works=7"
}

type RefusingCopier {}

RefusingCopier is Copier {
  fn write(self, _link: Str) -> Copier.write { :refused }
}

test "if the browser won't copy, the link is shown" with Copier = RefusingCopier {} {
  set_time_limit(120s)
  tab = open_game(whole_century_until(each(:trouble(1906), :ending)))
  tab.click("Copy link")
  expect tab.value(css("dialog textarea")) == "{site}/?works=2"
  expect tab.is_focused(css("dialog textarea")) and not tab.is_visible("Link copied")
  tab.click("Done")
  expect tab.count(css("dialog")) == 0
}
