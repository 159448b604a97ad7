// A keeper is shown the note before their first turn, until they take the keys. That's never saved,
// so a reload shows the note again.
import ./calendar { first_turn_of }
import ./century { Century }

var holder: Int? = none

pub fn is_arriving(game: Century) -> Bool {
  game.turn() == first_turn_of(game.keeper()) and @holder != game.keeper()
}

pub fn give_to(keeper: Int) { @holder = keeper }
pub fn put_back() { @holder = none }
