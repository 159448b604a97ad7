// Each works has a number, from which its plumbing and its troubles are drawn.

pub const most_works = 9999

pub type WorksNumber = Int where 1 <= it <= most_works, "Choose a number from 1 to 9999."
