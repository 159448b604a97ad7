// A save is replayed from its moves, so it has to be replayed by the rules that it was begun under.
// A change that would alter how a game comes out needs a new edition.

pub type Edition = first | second | third | fourth

pub const latest_edition = Edition.fourth

// In the first, the night watch is the witness even of a sign that came before they were hired.
pub fn Edition.witness_must_see_sign(self) -> Bool { self is not :first }

// Until the third, a line states a custom only in the handbook's own words and spacing.
pub fn Edition.allows_rewording(self) -> Bool { self is not :first | :second }

// Until the fourth, keepers have no theories.
pub fn Edition.has_theories(self) -> Bool { self is not :first | :second | :third }
