// What the customs have made of the cellar. The valve gathers a candle for every custom that there
// has ever been, a tag for each that stands, and more of a shrine with each ritual.
import icons { Icon }
import ../customs { Custom }
import ../views/symbols { deed_icon }

const candles_per_shelf = 15

// This is drawn behind the valve.
pub view Shrine(handbook: [Custom]) {
  live rituals = count_rituals(handbook)

  if @rituals >= 2 {
    <g class="halo" transform="translate(400 292)">
      for ray in 0..20 { <path d="M-3-48L0-70l3 22z" transform="rotate({ray * 18})"/> }
    </g>
  }
  if @rituals >= 3 {
    <path class="drapes" d="M318 356V252h30q-2 50-22 66l8 38zM482 356V252h-30q2 50 22 66l-8 38z"/>
  }
  if not handbook.is_empty() { <path class="string" d="M200 206H600"/> }
  for position, custom in handbook {
    <g
      class="tag {custom.stage().name}"
      transform="translate({tag_x(position, handbook.size)} 206)"
    >
      <g class="swing" style.animation-delay="{-position}s">
        <path class="string" d="M0 0v8"/>
        <path class="card" d="M-6 6H6l8 7v26h-28V13z"/>
        <g transform="translate(-10 15)">
          <Icon name={deed_icon(custom.belief.deed)} width="20" height="20"/>
        </g>
      </g>
    </g>
  }
}

fn count_rituals(handbook: [Custom]) -> Int { handbook.count(custom => custom.stage() == :ritual) }

// The tags are spaced evenly about the middle of the cellar.
fn tag_x(position: Int, count: Int) -> Int { 400 + (2 * position - count + 1) * 26 }

// This is drawn in front of the valve.
pub view Congregation(customs: [Custom]) {
  live rituals = count_rituals(customs.filter(custom => custom.is_standing()))

  for custom in customs {
    <Candle number={custom.id} is_lit={custom.is_standing()}/>
  }
  if @rituals >= 1 {
    <g class="rope">
      <path class="cord" d="M346 332q54 26 108 0"/>
      <path class="posts" d="M346 360v-30M454 360v-30"/>
    </g>
  }
  <Hand x={232} faces={1} coat="#47709c" kneels={@rituals >= 3}/>
  <Hand x={290} faces={1} coat="#8a7a4a" kneels={@rituals >= 1}/>
  <Hand x={515} faces={-1} coat="#6b8a63" kneels={@rituals >= 2}/>
}

// The candles stand on the main, to the left and right by turns, and then on the floor.
view Candle(number: Int, is_lit: Bool) {
  live offset = 68 + number / 2 % candles_per_shelf * 11
  live x = if number % 2 == 0 { 400 - @offset } else { 400 + @offset }
  live y = if number < 2 * candles_per_shelf { 281 } else { 368 }

  <g class="candle" class.lit={is_lit} transform="translate({@x} {@y})">
    if is_lit {
      <rect x="-2.5" y="-14" width="5" height="14"/>
      <path class="flame" d="M0-25q6 8 0 10-6-2 0-10z" style.animation-delay="{-number * 130}ms"/>
    } else {
      <rect x="-2.5" y="-6" width="5" height="6"/>
    }
  </g>
}

// One of the staff. `faces` is 1 to look right, and -1 to look left.
view Hand(x: Int, faces: Int, coat: Literal, kneels: Bool) {
  <g class="hand" class.kneels={kneels} transform="translate({x} 362) scale({faces} 1)">
    <path class="legs" d={if kneels { "M-2-14l5 11h-19" } else { "M-4-22V-2M4-22V-2" }}/>
    <g class="body">
      <path d="M-9-20v-17a9 8 0 0 1 18 0v17z" fill={coat}/>
      <circle cy="-51" r="7" fill="#dba97f"/>
      <path d="M-8-53a8 7 0 0 1 15-2l6 2z" fill="#1d1a1c"/>
      <path class="arm" d={if kneels { "M0-38l8 7 8-9" } else { "M0-38l2 14" }}/>
    </g>
  </g>
}
