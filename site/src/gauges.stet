// The three things that a keeper has to balance, and the town that depends on them.

pub const top_level = 20

// The town grows while the supply is above this level, and shrinks while it's below.
pub const enough_water = 8

const people_per_level = 50
const spring_water = 2
const people_per_draw = 5000

pub type Level = Int where 0 <= it <= top_level

// What something does to each gauge.
pub data Effect { water: Int = 0, money: Int = 0, goodwill: Int = 0 }

pub fn Effect.plus(self, other: Effect) -> Effect {
  Effect {
    water: @water + other.water,
    money: @money + other.money,
    goodwill: @goodwill + other.goodwill,
  }
}

pub data Gauges { water: Level = 11, money: Level = 10, goodwill: Level = 10, people: Int = 4000 }

// What every turn brings, whatever the keeper does. The springs and the rates come in, and the town
// draws more water as it grows.
pub fn Gauges.upkeep(self) -> Effect {
  Effect { water: spring_water - @people / people_per_draw, money: 1 }
}

// How much money and goodwill an effect needs, beyond what there is.
pub fn Gauges.shortfall(self, effect: Effect) -> Int {
  max(0, -(@money + effect.money)) + max(0, -(@goodwill + effect.goodwill))
}

// Each gauge moves by its amount as far as its dial goes, and the water pays what the others can't.
pub spec fn is_settled(
  before: Gauges,
  after: Gauges,
  water: Int,
  money: Int,
  goodwill: Int,
) -> Bool {
  unpaid = min(0, before.money + money) + min(0, before.goodwill + goodwill)
  after.money == max(0, min(20, before.money + money))
    and after.goodwill == max(0, min(20, before.goodwill + goodwill))
    and after.water == max(0, min(20, before.water + water + unpaid))
    and after.people == max(0, before.people + 50 * (after.water - 8))
}

// No order is refused for want of money or goodwill, since a keeper could then be left with no
// choice at all. The shortfall comes out of the water instead.
pub fn Gauges.after(self, effect: Effect) -> Gauges {
  claim result.people >= 0
  claim is_settled(self, result, effect.water, effect.money, effect.goodwill)

  water = (@water + effect.water - @shortfall(effect)).clamp(0, top_level)
  Gauges {
    water,
    money: (@money + effect.money).clamp(0, top_level),
    goodwill: (@goodwill + effect.goodwill).clamp(0, top_level),
    people: max(0, @people + (water - enough_water) * people_per_level),
  }
}

// A keeper never gains by offending the staff, and can't escape the price by having no goodwill.
// It's lost only in what a full dial would have spilled, or when the water has run out too.
pub proof fn offense_is_never_free(
  before: Gauges,
  kept: Gauges,
  defied: Gauges,
  effect: Effect,
  price: Size,
) {
  require is_settled(before, kept, effect.water, effect.money, effect.goodwill)
  require is_settled(before, defied, effect.water, effect.money, effect.goodwill - price)

  claim defied.goodwill <= kept.goodwill and defied.water <= kept.water
  claim defied.money == kept.money and defied.people <= kept.people
  claim if kept.goodwill < 20 and kept.water < 20 and defied.water > 0 {
    defied.goodwill + defied.water == kept.goodwill + kept.water - price
  }
}
