// The people of the century, and how each trouble is told.
import ./calendar { crew_size, keeper_count }
import ./events { Trouble }

const keepers: List<Text> = [
  "Ezra Tull", "Agnes Thorne", "Wilfred Sprake", "Dorothea Quill", "Hal Mercer",
  "Ivor Pritchard", "Joyce Okafor", "Colin Dray", "Meena Sandhu", "Robin Ash",
]

const staff: List<Text> = [
  "Jethro", "Maud", "Albie", "Nell", "Stan", "Edie", "Len", "Winston", "Bev", "Tariq", "Kaz", "Dee",
]

pub fn keeper_name(keeper: Int) -> Text { keepers[keeper] }
pub fn staff_name(member: Int) -> Text { staff[member] }

// Who wrote the note that this keeper received.
pub fn predecessor_name(keeper: Int) -> Text {
  if keeper == 0 { "Sir Josiah Crake, Engineer" } else { keeper_name(keeper - 1) }
}

pub table headline(trouble: Trouble) -> Str {
  :leak      => "A leak"
  :inspector => "An inspector calls"
  :drought   => "Drought"
  :lull      => "A quiet year"
}

// Each list has one telling for each keeper.
const leaks: List<Text> = [
  "The main has opened under Market Street, and a dray horse is standing in it.",
  "A joint has blown outside the recruiting office. The queue has not moved.",
  "The new tramline has shaken a pipe apart. The trams now have a wake.",
  "Water is rising through the stalls of the Regal, during a picture about a shipwreck.",
  "A bomb missed the works and found the main. Children are sailing doors in the crater.",
  "A geyser has appeared on the route of the parade. The bunting is holding up well.",
  "The men building the ring road have found your pipe, with a digger.",
  "The new shopping precinct has a water feature. It was not designed with one.",
  "A cable company has drilled clean through the main, and left a leaflet.",
  "The computer says that there is no leak. The computer is under an inch of water.",
]

const inspections: List<Text> = [
  "A man from the Local Government Board has come by train, with his own thermometer.",
  "A major from the War Office wishes to know whether the water is doing its bit.",
  "The Ministry of Health has sent a woman who has closed eleven waterworks.",
  "An efficiency expert is timing the stoker with a stopwatch. The stoker is timing him back.",
  "An official has come to check that nobody here could tell the enemy how it all works.",
  "The county surveyor would like to see the drawings. So would you.",
  "A young man from the Ministry of Technology keeps calling the works “a system”.",
  "The new Regional Authority has sent someone to find out what it owns.",
  "A consultant is putting a price on everything. She has stopped in front of the valve.",
  "The regulator wants a mission statement, and a risk assessment for the valve.",
]

const droughts: List<Text> = [
  "No rain since Easter. The vicar has prayed for it, and now blames you.",
  "The hottest summer that anyone can remember. The brewery has sent a deputation.",
  "A hundred dry days. The drowned village is showing its steeple.",
  "The river is a footpath. A dowser has offered his services, and his invoice.",
  "The allotments are dust, and the army camp wants its baths.",
  "Everyone has bought a washing machine, in time for the driest year on record.",
  "The lawns of the new estate are turning brown, in order of house number.",
  "There is a Minister for Drought. There are ladybirds in everything.",
  "The golf course is suspiciously green. Nothing else is.",
  "A television crew is filming the cracked mud, and would like you to stand on it.",
]

const lulls: List<Text> = [
  "Nothing is broken. The staff stand about, looking at the valve.",
  "All is well, and the works cat has had kittens behind the valve.",
  "A calm year. The stoker is teaching the clerk the Charleston.",
  "Nothing to report. Someone has dusted everything but the valve.",
  "For once, nothing falls on anything. It makes the staff uneasy.",
  "The town has never had it so good. A school party asks what the red wheel is for.",
  "Men are planning to go to the moon. Nobody is planning to go behind the valve.",
  "A peaceful year, much of it by candlelight. The pipes tick over.",
  "No crisis. The staff have formed a quiz team, and named it after the valve.",
  "All quiet. Head office asks whether the valve will cope with the year 2000.",
]

pub fn telling(trouble: Trouble, keeper: Int, is_repeat: Bool) -> Text {
  if is_repeat { return retelling(trouble) }
  match trouble {
    :leak => leaks[keeper]
    :inspector => inspections[keeper]
    :drought => droughts[keeper]
    :lull => lulls[keeper]
  }
}

table retelling(trouble: Trouble) -> Str {
  :leak      => "Another one, a yard from the last. The same crowd has come to watch."
  :inspector => "The last report has been mislaid, so it must all be inspected again."
  :drought   => "Dry again. The town had only just forgiven you for the last one."
  :lull      => "Quiet again. You catch yourself wondering which way it turns."
}

const silences: List<Text> = [
  "Nothing came of it. Not yet.",
  "The pipes kept their own counsel.",
  "Water came out of the taps, and nobody remarked on it.",
  "The night watch heard nothing, and wrote that down.",
  "The pipes were quiet, as if thinking it over.",
  "Nothing happened, all year.",
]

// What's said of a turn in which no sign showed.
pub fn silence(turn: Int) -> Text { silences[turn % silences.size] }

expect [keepers, leaks, inspections, droughts, lulls].all(list => list.size == keeper_count)
expect staff.size == keeper_count + crew_size - 1
