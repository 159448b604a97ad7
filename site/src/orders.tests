import ./customs { Belief, Link }

fn custom_of(deed: Deed, link: Link, confirmations: u8) -> Custom {
  belief = Belief { deed, link, sign: :eels }
  Custom { id: 0, belief, born: 0, until: 1, witness: 0, confirmations }
}

const handbook: List<Custom> = [
  custom_of(:valve, :brings, 4),
  custom_of(:clamp, :wards_off, 2),
  custom_of(:relay, :brings, 1),
  custom_of(:bell, :brings, 3),
]

test "an order that keeps every custom costs only what its deed does" {
  expect Orders { response: :clamp }.cost(:leak, handbook) == Effect { water: -1, money: -1 }
}

test "each custom that's defied is paid for at its own stage" {
  orders = Orders { response: :relay, turns_valve: true }
  expect orders.cost(:leak, handbook) == Effect { water: 2, money: -4, goodwill: -4 - 2 - 1 }
}

test "a trial costs a fee, and excuses only the custom that's on trial" {
  orders = Orders { response: :relay, trial: :clamp }
  expect orders.cost(:leak, handbook) == Effect { water: 2, money: -6, goodwill: -1 }
}

test "a trial stages a deed that's said to bring a sign, but not one that's said to ward it off" {
  staged = Orders { response: :well, trial: :bell }.carried_out(:drought, handbook)
  expect staged.deeds == [:well, :bell]
  withheld = Orders { response: :well, trial: :clamp }.carried_out(:drought, handbook)
  expect withheld.deeds == [:well]
}

test "the valve is turned once, even if it's on trial as well" {
  orders = Orders { response: :well, turns_valve: true, trial: :valve }
  expect orders.carried_out(:drought, handbook).deeds == [:valve, :well]
}

test "a valve that's only staged for its trial is suspected after the response" {
  orders = Orders { response: :well, trial: :valve }
  expect orders.carried_out(:drought, handbook).deeds == [:well, :valve]
}
