// The ending's findings, put into sentences.
import fields
import ./calendar { deed_year, sign_year, years_between, years_for }
import ./century { Dig }
import ./customs { Custom }
import ./events { Deed, Sign }
import ./phrases { capitalized, doing, listed, noun }
import ./plumbing { Plumbing }
import ./reckoning
import ./stories { keeper_name, staff_name }

// What a deed really brings, as in "eels after 5 years".
pub fn true_effects(plumbing: Plumbing, deed: Deed) -> List<Text> {
  plumbing.signs_from(deed).filter_map(sign => {
    :pipe(_, delay) = plumbing.law(sign) else return none
    some("{noun(sign)} after {years_for(delay)} years")
  })
}

pub fn valve_truth(plumbing: Plumbing) -> Text {
  effects = true_effects(plumbing, :valve)
  if effects.is_empty() { return "The valve is not connected to anything." }
  "The valve brings {listed(effects)}."
}

pub fn valve_record(dig: Dig) -> Text {
  match dig.lore.turns.count(turn => turn.deeds.has(:valve)) {
    0 => "In a hundred years, nobody touched it."
    1 => "In a hundred years, it was turned once."
    2 => "In a hundred years, it was turned twice."
    times => "In a hundred years, it was turned {times} times."
  }
}

pub table town_name(people: Int) -> Str {
  0..=999         => "a ghost town"
  1000..=5999     => "a backwater"
  6000..=11_999   => "a market town"
  12_000..=19_999 => "a thriving borough"
  else            => "a spa city"
}

pub data LawRow { sign: Text, cause: Text, timing: Text, seen: Int, put_down_to: Text }
pub LawRow is fields.Fields

pub fn law_row(dig: Dig, sign: Sign) -> LawRow {
  (cause, timing) = match dig.plumbing.law(sign) {
    :pipe(deed, delay) => (capitalized(doing(deed)), "{years_for(delay)} years later")
    :siphon(period) => (Text("A forgotten siphon"), "Every {years_between(period)} years")
  }

  var suspects = List<Text>()
  for custom in dig.lore.customs {
    suspect = Text(doing(custom.belief.deed))
    is_blamed = custom.belief.sign == sign and custom.belief.link == :brings
    if is_blamed and not suspects.has(suspect) { suspects.push(suspect) }
  }

  LawRow {
    sign: capitalized(noun(sign)),
    cause,
    timing,
    seen: dig.lore.turns.count(turn => turn.signs.has(sign)),
    put_down_to: if suspects.is_empty() { "Nothing" } else { capitalized(listed(suspects)) },
  }
}

pub fn pipes_proved(dig: Dig) -> Text {
  match Sign.all.count(sign => reckoning.is_proved(dig, sign)) {
    0 => "The keepers proved none of the six pipes."
    proved => "The keepers proved {proved} of the six pipes."
  }
}

pub data TheoryRow { theory: Text, keeper: Text, came_true: Int, failed: Int, verdict: Text }
pub TheoryRow is fields.Fields

pub fn theory_rows(dig: Dig) -> List<TheoryRow> {
  reckoning.records(dig).map(record => TheoryRow {
    theory: phrases.sentence(record.theory),
    keeper: keeper_name(record.keeper),
    came_true: record.came_true,
    failed: record.failed,
    verdict: reckoning.truth_of(record.theory, dig.plumbing).label,
  })
}

pub fn title(custom: Custom) -> Text { "{custom.number()}. {phrases.rule(custom.belief)}" }

pub fn origin(custom: Custom) -> Text {
  belief = custom.belief
  "In {sign_year(custom.born)}, {staff_name(custom.witness)} decided that {doing(belief.deed)} "
    + "{phrases.supposed_effect(belief)}."
}

pub fn descent(dig: Dig, custom: Custom) -> Text? {
  parent = dig.lore.customs[try custom.parent]
  relation = if parent.belief.deed == custom.belief.deed {
    "took the place of"
  } else {
    "came of obeying"
  }

  "It {relation} no. {parent.number()}, “{phrases.rule(parent.belief)}”"
}

pub fn explanation(dig: Dig, custom: Custom) -> Text {
  source = match reckoning.true_cause(dig, custom.id) {
    some(cause) => "{doing(cause.deed)} in {deed_year(cause.turn)}"
    none => "the siphon"
  }

  ending = if custom.belief.link == :wards_off { ", and it would have passed anyway" } else { "" }
  year = sign_year(reckoning.turn_of_sign(custom))
  "What really brought {noun(custom.belief.sign)} in {year} was {source}{ending}."
}

pub fn deed_truth(plumbing: Plumbing, deed: Deed) -> Text {
  effects = true_effects(plumbing, deed)
  if effects.is_empty() {
    return "{capitalized(doing(deed))} does nothing to the pipes."
  }

  "{capitalized(doing(deed))} brings {listed(effects)}."
}

// A custom is disproved by a sign, or its absence. It's dropped or forgotten between turns.
pub fn last_year(custom: Custom) -> Int {
  if custom.fate == :disproved { sign_year(custom.until - 1) } else { deed_year(custom.until) }
}

pub fn career(dig: Dig, custom: Custom) -> Text {
  fate = match custom.fate {
    :standing => "Still a {custom.stage().name}"
    :disproved => "Given up"
    :dropped => "Struck out"
    :forgotten => "Forgotten"
  }

  count = "{custom.confirmations} confirmed and {custom.failures} failed"
  writers = reckoning.heirs(dig, custom).map(keeper => keeper_name(keeper - 1))
  written = if writers.is_empty() { "" } else { " Handed down by {listed(writers)}." }
  "{fate} in {last_year(custom)}, with {count}.{written}"
}
