test "an effect moves each gauge, and the town follows the water" {
  after = Gauges {}.after(Effect { water: 2, money: -3, goodwill: 1 })
  expect after == Gauges { water: 13, money: 7, goodwill: 11, people: 4250 }
}

test "what can't be paid in money or goodwill is paid in water" {
  poor = Gauges { water: 10, money: 1, goodwill: 2 }
  after = poor.after(Effect { money: -3, goodwill: -5 })
  expect after == Gauges { water: 5, money: 0, goodwill: 0, people: 3850 }
}

test "a gauge stops at each end of its dial" {
  after = Gauges { people: 100 }.after(Effect { water: -30, money: 30 })
  expect after == Gauges { water: 0, money: 20, goodwill: 10, people: 0 }
}

test "a larger town draws more of the springs" {
  draws = [4999, 5000, 15_000].map(people => Gauges { people }.upkeep().water)
  expect draws == [2, 1, -1]
}
