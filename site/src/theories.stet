// The keepers' own theories of the pipes. Nothing here can see the plumbing, or touch the handbook.
import ./events { Deed, Sign }
import ./plumbing { Delay }

pub const most_theories = 3

// That a deed brings a sign, so many turns later.
pub data Theory { deed: Deed, sign: Sign, delay: Delay }

// What the keepers have staked their names on. `held` are the present keeper's theories.
pub type Stakes { pub readonly held: List<Theory> = [] }

pub fn Stakes.new() -> Stakes { Stakes {} }

pub fn Stakes.has_room_for(self, theory: Theory) -> Bool {
  @held.size < most_theories and not @held.has(theory)
}

pub fn Stakes.take_up(edit self, theory: Theory) {
  proved require @has_room_for(theory)

  @held.push(theory)
}

pub fn Stakes.withdraw(edit self, theory: Theory) { @held.retain(other => other != theory) }
