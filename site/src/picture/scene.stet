// The works in cross-section, as they stand at one point in the century.
import ../calendar { deed_year }
import ../century { Century }
import ./cellar { Earth, Floodwater, Valve, Vault }
import ./landscape { Landscape }
import ./shrine { Congregation, Shrine }

pub const width = 800
pub const height = 380

pub view Scene(game: Century, is_turning: Bool, on.grip) {
  live year = deed_year(game.turn())
  live signs = game.lore.turns.last()?.signs else []
  live trouble = if game.phase() is :trouble(kind) { some(kind) } else { none }

  <svg
    class="scene"
    viewBox="0 0 {width} {height}"
    role="img"
    aria-label="The works and its valve in {@year}"
  >
    <Landscape
      year={@year}
      people={game.gauges.people}
      water={game.gauges.water}
      trouble={@trouble}
      signs={@signs}
    />
    <Earth/>
    <Vault/>
    <Shrine handbook={game.lore.handbook()}/>
    <Valve is_turning={is_turning} is_knocking={@signs.has(:knocking)} on.grip={on.grip()}/>
    <Congregation customs={game.lore.customs}/>
    <Floodwater signs={@signs}/>
  </svg>
}
