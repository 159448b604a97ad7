// A save is replayed from its moves, so it has to be replayed by the rules that it was begun under.
// A change that would alter how a game comes out needs a new edition.

// In the first, the night watch is the witness even of a sign that came before they were hired.
// Until the third, a line states a custom only in the handbook's own words and spacing.
pub type Edition = first | second | third

pub const latest_edition = Edition.third

pub fn Edition.allows_rewording(self) -> Bool { self is not :first | :second }
