import test_tabs { css }
import ../helpers { first_term, open_game }

with test_tabs

test "a defiance that only two responses share is said on each" {
  tab = open_game(first_term() + [helpers.hand_over(["a", "b", "c"])])
  defiance = "Defies “Always clamp the leak.” (costs 1)"
  expect tab.texts(css(".response .defies")) == [defiance, defiance]
  expect tab.count(css(".shared")) == 0
}
