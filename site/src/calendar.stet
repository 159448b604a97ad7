// How the century is divided among turns, keepers and staff.

pub const first_year = 1900
pub const keeper_count = 10
pub const turns_per_keeper = 5
pub const turn_count = keeper_count * turns_per_keeper
pub const crew_size = 3

pub fn keeper_at(turn: Int) -> Int { turn / turns_per_keeper }
pub fn first_turn_of(keeper: Int) -> Int { keeper * turns_per_keeper }

// A keeper acts in an even year, and the pipes answer in the odd one after it.
pub fn deed_year(turn: Int) -> Int { first_year + 2 * turn }
pub fn sign_year(turn: Int) -> Int { deed_year(turn) + 1 }

// A sign shows in the second year of its turn, so a pipe takes an odd number of years.
pub fn years_for(delay: Int) -> Int { sign_year(delay) - deed_year(0) }

// A siphon runs from one showing of its sign to the next, so it takes an even number.
pub fn years_between(period: Int) -> Int { sign_year(period) - sign_year(0) }

// The staff are numbered in the order that they're hired. The eldest retires with each keeper.
pub fn is_on_crew(member: Int, keeper: Int) -> Bool { keeper <= member < keeper + crew_size }

// The two juniors take turns at the night watch, which is when the pipes are heard.
pub fn on_watch(turn: Int) -> Int { keeper_at(turn) + 1 + turn % 2 }
