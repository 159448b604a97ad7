// The bar over the game: the year, the keeper, the works and the gauges.
import ../calendar { deed_year, keeper_count }
import ../century { Century }
import ../gauges { enough_water, top_level }
import ../stories
import ../works_numbers { WorksNumber }
import ./help { Help }
import ./sharing { CopyLink }

const low_level = 4

pub view Masthead(game: Century, works: WorksNumber) {
  <header>
    <div class="when">
      <p class="year">"{deed_year(game.turn())}"</p>
      <div>
        <h1>"Do Not Touch the Valve"</h1>
        <p class="keeper">
          "{stories.keeper_name(game.keeper())}, keeper {game.keeper() + 1} of {keeper_count}"
        </p>
      </div>
    </div>
    <div class="controls">
      <div class="works">
        <p>"Works no. {works}"</p>
        <CopyLink key={works} works={works} class="small on-enamel"/>
      </div>
      <Help/>
    </div>
    <dl class="gauges">
      <Dial name="Water" level={game.gauges.water} low={enough_water}/>
      <Dial name="Money" level={game.gauges.money} low={low_level}/>
      <Dial name="Goodwill" level={game.gauges.goodwill} low={low_level}/>
      <div><dt>"Town"</dt><dd>{game.gauges.people.with_commas()}</dd></div>
    </dl>
  </header>
}

// The needle sweeps 240 degrees, and the dial is red below `low`.
view Dial(name: Str, level: Int, low: Int) {
  <div class="dial" class.low={level < low}>
    <dt>{name}</dt>
    <dd>
      <svg viewBox="-24 -24 48 48" aria-hidden="true">
        <circle class="face" r="22"/>
        <path class="ticks" d="M-13.9 8a16 16 0 1 1 27.8 0" pathLength={top_level}/>
        <path
          class="red-line"
          d="M-13.9 8a16 16 0 1 1 27.8 0"
          pathLength={top_level}
          stroke-dasharray="{low} {top_level}"
        />
        <path class="needle" d="M-2 4L0-18 2 4z" style.rotate="{level * 240 / top_level - 120}deg"/>
        <circle r="3" fill="#a9812f"/>
      </svg>
      "{level}"
    </dd>
  </div>
}
