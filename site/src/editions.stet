// A save is replayed from its moves, so it has to be replayed by the rules that it was begun under.
// A change that would alter how a game comes out needs a new edition.

// In the first, the night watch is the witness even of a sign that came before they were hired.
pub type Edition = first | second

pub const latest_edition = Edition.second
