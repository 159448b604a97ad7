import ./century { Century, Move, replay }
import ./editions { Edition }
import ./helpers { first_term, take_up, theory, whole_century, works }

test "a keeper holds up to three different theories, for nothing" {
  var game = Century(works)
  expect game.play(take_up(:valve, :rust, 5)) and not game.play(take_up(:valve, :rust, 5))
  expect game.play(take_up(:valve, :brimming, 9)) and game.play(take_up(:bell, :eels, 7))
  expect not game.play(take_up(:valve, :rust, 7))
  expect not game.play(:withdraw(theory(:valve, :rust, 7)))

  expect game.play(:withdraw(theory(:valve, :brimming, 9))) and game.play(take_up(:valve, :rust, 7))
  expect game.stakes.held
    == [theory(:valve, :rust, 5), theory(:bell, :eels, 7), theory(:valve, :rust, 7)]
  expect game.gauges == Century(works).gauges
}

test "theories can be changed at the desk, but not once the century has ended" (
  any_theory: Theory,
) {
  var at_desk = replay(works, first_term()), ended = replay(works, whole_century())
  expect at_desk.play(:take_up(any_theory)) and at_desk.play(:withdraw(any_theory))
  expect not ended.play(:take_up(any_theory))
}

test "an older century takes up no theory" (any_theory: Theory) {
  var game = Century(works, edition: each(Edition.first, Edition.second, Edition.third))
  expect not game.play(:take_up(any_theory))
}
