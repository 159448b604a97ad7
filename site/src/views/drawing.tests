import test_tabs { css, wait }
import ../helpers { open_game, whole_century }

with test_tabs

test "the drawing has every pipe, deed, custom and descent" {
  tab = open_game(whole_century())
  expect tab.texts(css("svg .timing")) == [
    "5 years later", "5 years later", "9 years later", "every 14 years", "7 years later",
    "9 years later", "9 years later",
  ]
  counts =
    [".inlet.dead", "circle.done", "g.life", "path.descent"].map(shape => tab.count(css(shape)))
  expect counts == [8, 51, 19, 13] and tab.attribute(css("circle.done.valve"), "cx") == "200"

  // The knocking comes from the clamp, whose row is at 178.
  expect (tab.attribute(css("#outlet-knocking .wall"), "d") else "").starts_with("M178 178H752V178")
}

test "on a phone the drawing opens at full size from its corner, and can still be seen whole" {
  set_time_limit(120s)
  (width, height) = each((360, 740), (667, 375))
  tab = open_game(whole_century())
  tab.resize(width, height)
  tab.reload()
  (frame, ground) = (tab.bounding_box(css(".frame")), tab.bounding_box(css(".ground")))
  expect (ground.width - 1000.0).abs() < 2.0 and frame.height < F64(height)
  expect (ground.x - frame.x).abs() < 2.0 and (ground.y - frame.y).abs() < 2.0

  tab.click(css(".frame button:last-child"))
  wait(1s)
  whole = tab.bounding_box(css(".ground"))
  expect whole.width <= frame.width + 1.0 and whole.height <= frame.height + 1.0
}

test "on a wide screen the drawing opens whole" {
  set_time_limit(120s)
  tab = open_game(whole_century())
  tab.resize(1366, 800)
  (frame, ground) = (tab.bounding_box(css(".frame")), tab.bounding_box(css(".ground")))
  expect (ground.width - frame.width).abs() < 1.0 and (ground.height - frame.height).abs() < 1.0
}
