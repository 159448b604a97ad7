// All that can be seen at the works: its troubles, a keeper's deeds, and the signs from the pipes.
import ./gauges { Effect }

pub type Trouble = leak | inspector | drought | lull

// Each deed meets one trouble, apart from the valve, which can be turned in any year. These are
// only a deed's immediate effects. What it does in the pipes is up to the plumbing.
pub table Deed | trouble: Trouble? | water: Int | money: Int | goodwill: Int {
  valve        | none              | 0          | 0          | 0
  relay        | :leak             | 2          | -4         | 0
  clamp        | :leak             | -1         | -1         | 0
  oatmeal      | :leak             | -2         | 0          | 1
  books        | :inspector        | 0          | 2          | -2
  engine       | :inspector        | 1          | -2         | 0
  lunch        | :inspector        | 0          | -1         | 1
  pumps        | :drought          | 0          | -3         | 0
  well         | :drought          | -1         | 0          | -2
  ration       | :drought          | -3         | 1          | 0
  filters      | :lull             | 2          | 0          | -2
  bell         | :lull             | 0          | -1         | 2
  ice          | :lull             | -1         | 3          | 0
}

pub fn Deed.effect(self) -> Effect { Effect { water: @water, money: @money, goodwill: @goodwill } }

pub fn Trouble.responses(self) -> List<Deed> { Deed.all.filter(deed => deed.trouble == self) }

pub table Sign | is_welcome: Bool | water: Int | money: Int | goodwill: Int {
  knocking     | false            | -1         | 0          | -1
  rust         | false            | -3         | 0          | 0
  flood        | false            | -1         | -2         | 0
  eels         | false            | -2         | 0          | 0
  fountain     | true             | 1          | 2          | 0
  sweetness    | true             | 2          | 0          | 1
  brimming     | true             | 3          | 0          | 0
}

pub fn Sign.effect(self) -> Effect { Effect { water: @water, money: @money, goodwill: @goodwill } }

pub fn effect_of(signs: [Sign]) -> Effect {
  Effect {
    water: signs.sum(sign => sign.water),
    money: signs.sum(sign => sign.money),
    goodwill: signs.sum(sign => sign.goodwill),
  }
}

// Two years at the works: what the keeper did in the first, and what the pipes did in the second.
// If a custom was on trial, `tested` is the deed that it's about.
pub data Turn { trouble: Trouble, deeds: List<Deed>, signs: List<Sign>, tested: Deed? = none }

expect Trouble.all.all(trouble => trouble.responses().size == 3)
