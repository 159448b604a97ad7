// The words for each deed and sign, from which the page builds its sentences.
import ./calendar { years_for }
import ./customs { Belief }
import ./events { Deed, Sign }
import ./theories { Theory }

// `order` follows "Always" or "Never", `done` follows "I", and `doing` is a sentence's subject.
pub fn order(deed: Deed) -> Str { of_deed(deed).order }
pub fn done(deed: Deed) -> Str { of_deed(deed).done }
pub fn doing(deed: Deed) -> Str { of_deed(deed).doing }

data DeedWords { order: Str, done: Str, doing: Str }

fn deed_words(order: Str, done: Str, doing: Str) -> DeedWords { DeedWords { order, done, doing } }

table of_deed(deed: Deed) -> DeedWords {
  :valve   => deed_words("turn the valve", "turned the valve", "turning the valve")
  :relay   => deed_words("relay the main", "relaid the main", "relaying the main")
  :clamp   => deed_words("clamp the leak", "clamped the leak", "clamping the leak")
  :oatmeal => deed_words("plug with oatmeal", "plugged a leak with oatmeal", "the oatmeal plug")
  :books   => deed_words("open the books", "opened the books", "opening the books")
  :engine  => deed_words("run the great engine", "ran the great engine", "running the great engine")
  :lunch   => deed_words("serve a long lunch", "served a long lunch", "the long lunch")
  :pumps   => deed_words("drive the pumps", "drove the pumps", "driving the pumps")
  :well    => deed_words("uncap the old well", "uncapped the old well", "uncapping the old well")
  :ration  => deed_words("ration the town", "rationed the town", "rationing the town")
  :filters => deed_words("scour the filters", "scoured the filters", "scouring the filters")
  :bell    => deed_words("ring the works bell", "rang the works bell", "ringing the works bell")
  :ice     => deed_words("make ice for sale", "made ice for sale", "making ice")
}

// `noun` follows "brings", and `news` is the sentence that reports the sign.
pub fn noun(sign: Sign) -> Str { of_sign(sign).noun }
pub fn news(sign: Sign) -> Str { of_sign(sign).news }

data SignWords { noun: Str, news: Str }

fn sign_words(noun: Str, news: Str) -> SignWords { SignWords { noun, news } }

table of_sign(sign: Sign) -> SignWords {
  :knocking  => sign_words("the knocking", "The pipes knocked all night.")
  :rust      => sign_words("brown water", "Every tap in town ran brown.")
  :flood     => sign_words("the flood", "The cellar flooded waist deep.")
  :eels      => sign_words("eels", "There were eels in the mains.")
  :fountain  => sign_words("the fountain", "The dry fountain played, and trippers came.")
  :sweetness => sign_words("sweet water", "The water came up cold and sweet.")
  :brimming  => sign_words("a full tower", "The tower filled to the brim.")
}

// A custom as it's written in the handbook, and in a note that preserves it.
pub fn rule(belief: Belief) -> Text {
  if belief.deed == :valve and belief.is_taboo() { return "Do not touch the valve." }
  "{if belief.is_taboo() { "Never" } else { "Always" }} {order(belief.deed)}."
}

// Every way in which a keeper might word the rule.
pub fn wordings(belief: Belief) -> List<Text> {
  if not belief.is_taboo() { return [rule(belief)] }

  var orders: List<Str> = [order(belief.deed)]
  if belief.deed == :valve { orders.push("touch the valve") }
  ["Never", "Do not", "Don't", "Don’t"].flat_map(ban => orders.map(order => "{ban} {order}."))
}

// What the staff think that the deed does, as in "brings eels".
pub fn supposed_effect(belief: Belief) -> Text {
  sign = noun(belief.sign)
  if belief.link == :brings { "brings {sign}" } else { "keeps {sign} away" }
}

// A theory as it's shown, and as it's written in a note that hands it down.
pub fn sentence(theory: Theory) -> Text {
  deed = capitalized(doing(theory.deed))
  "{deed} brings {noun(theory.sign)} after {years_for(theory.delay)} years."
}

// What the staff do about a custom once it has become a ritual.
pub fn ceremony(belief: Belief) -> Str { ceremony_for(belief.deed, belief.is_taboo()) }

table ceremony_for(deed: Deed, is_taboo: Bool) -> Str {
  :valve   | true  => "Nobody may point at it, or say its name below stairs."
  :valve   | false => "The youngest turns it, blindfold, while the others hum."
  :relay   | true  => "The spades are chained up, facing the valve."
  :relay   | false => "The first clod is carried down to the valve on a cushion."
  :clamp   | true  => "Anyone who says “clamp” must walk twice round the valve."
  :clamp   | false => "Each clamp spends a night beside the valve before it’s used."
  :oatmeal | true  => "Porridge is not eaten within sight of the valve."
  :oatmeal | false => "A bowl is left at the valve on Fridays. It is always empty by Monday."
  :books   | true  => "The ledgers are tied shut, and the valve has the only key."
  :books   | false => "The accounts are read aloud to the valve each quarter."
  :engine  | true  => "The engine wears a shroud, so that the valve can’t see it."
  :engine  | false => "The engine is greeted as the valve’s elder sister."
  :lunch   | true  => "Visitors fast from the gate, and are searched for sandwiches."
  :lunch   | false => "A place is laid for the valve, at the head of the table."
  :pumps   | true  => "The stoker apologizes to the valve for every shovelful."
  :pumps   | false => "The first coal is touched to the floor before the valve."
  :well    | true  => "The well is called “the other party”, in case the valve hears."
  :well    | false => "The first bucket is poured out at the valve’s foot."
  :ration  | true  => "One tap is left running, so that the valve feels needed."
  :ration  | false => "Everyone leaves the last inch of their tea for the valve."
  :filters | true  => "The silt is held to be the valve’s, and is bowed to."
  :filters | false => "The brushes are paraded past the valve, bristles up."
  :bell    | true  => "The clapper is kept in a sock, beneath the valve."
  :bell    | false => "Three strokes for the town, and a soft one for the valve."
  :ice     | true  => "The valve is given a scarf from October to May."
  :ice     | false => "The first block is left to melt before the valve, in silence."
}

// These phrases are all ASCII.
pub fn capitalized(phrase: Str) -> Text {
  if phrase.is_empty() { return "" }
  phrase[..1].upper_ascii() + phrase[1..]
}

// Joins phrases as in "a, b and c".
pub fn listed(phrases: [Text]) -> Text {
  last = phrases.last() else return ""
  if phrases.size == 1 { return last }
  "{phrases[..phrases.size - 1].join(", ")} and {last}"
}

expect rule(Belief { deed: :bell, link: :brings, sign: :eels }) == "Never ring the works bell."
expect rule(Belief { deed: :valve, link: :wards_off, sign: :eels }) == "Always turn the valve."
expect listed(["a", "b", "c"]) == "a, b and c" and listed(["a"]) == "a"
