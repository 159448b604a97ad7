// Where things go on the ending's drawing. Each deed has a row, and the years run along it.
import ../calendar { first_year }
import ../events { Deed, Sign }
import ../plumbing { Plumbing }

pub const width = 1000
pub const height = 690
pub const left = 200
pub const right = 740
pub const bottom = 640
pub const sign_x = 850
pub const siphon_y = 616

pub fn year_x(year: Int) -> Int { left + (year - first_year) * (right - left) / 100 }

// The valve's row is the tallest, since its pipe may fork.
pub fn deed_y(deed: Deed) -> Int {
  if deed == :valve { 84 } else { 98 + 40 * Int(deed) }
}

// A sign is drawn level with its cause.
pub fn sign_y(plumbing: Plumbing, sign: Sign) -> Int {
  :pipe(cause, _) = plumbing.law(sign) else return siphon_y
  forks = plumbing.signs_from(cause)
  if forks.size == 1 { return deed_y(cause) }
  deed_y(cause) + (if forks[0] == sign { -19 } else { 19 })
}

test "no two signs are drawn on top of each other" (works: u16) {
  heights = Sign.all.map(sign => sign_y(Plumbing(works), sign)).sorted()
  for next in 1..heights.size { expect heights[next] - heights[next - 1] >= 35 }
}
