// Everything above the ground, which is at a height of 180 in a picture of 800 by 380.
import ../events { Sign, Trouble }
import ../gauges { top_level }

const people_per_house = 500
const houses_per_street = 11
const most_houses = 44

pub view Landscape(year: Int, people: Int, water: Int, trouble: Trouble?, signs: [Sign]) {
  <g class.parched={trouble == :drought} class.rusty={signs.has(:rust)}>
    <Sky year={year}/>
    <Town year={year} people={people}/>
    <Tower water={water} is_brimming={signs.has(:brimming)}/>
    <PumpHouse/>
    <Fountain is_playing={signs.has(:fountain)}/>
    <rect class="turf" y="177" width="800" height="9"/>
    if signs.has(:sweetness) { <Flowers/> }
    if trouble == :leak { <Leak/> }
    if trouble == :inspector { <Inspector/> }
  </g>
}

view Sky(year: Int) {
  <rect class="sky" width="800" height="180"/>
  <circle class="sun" cx="235" cy="48" r="17"/>
  <g class="clouds">
    <path d="M30 40a12 12 0 0 1 20-9 17 17 0 0 1 32 2 9 9 0 0 1 8 7z"/>
    <path d="M560 36a12 12 0 0 1 20-9 17 17 0 0 1 32 2 9 9 0 0 1 8 7z"/>
    <path d="M690 58a9 9 0 0 1 15-7 13 13 0 0 1 25 2 7 7 0 0 1 6 5z"/>
  </g>
  if 1910 <= year < 1940 {
    <path class="aircraft" d="M630 50a22 7 0 1 1 0 1l-7 5v-11zM646 57h12v4h-12z"/>
  } else if year >= 1960 {
    <path class="aircraft" d="M628 40l6 6h20q7 2 0 4h-9l-8 7h-3l4-7h-8z"/>
  }
  <path class="hill far" d="M0 128Q110 84 250 122T520 104 800 84V180H0z"/>
  <path class="hill" d="M0 152Q160 128 330 152T600 124 800 110V180H0z"/>
  if year >= 1930 {
    <path
      class="pylons"
      d="M14 124l7-40 7 40M12 94h18M268 128l7-40 7 40M266 98h18M0 98l21-4q127 26 254 4"
    />
  }
}

// The town fills its streets from the bottom of the hill up, and the far ones are drawn first.
view Town(year: Int, people: Int) {
  for house in reverse 0..min(people.ceil_div(people_per_house), most_houses) {
    street = house / houses_per_street
    x = 548 + house % houses_per_street * 22 + street % 2 * 9
    <g class="house tint-{house * 7 % 3}" transform="translate({x} {178 - street * 17})">
      if year >= 1960 and house % 6 == 5 {
        <rect class="flats" y="-40" width="19" height="40"/>
        <path class="floors" d="M3-34h13M3-26h13M3-18h13M3-10h13"/>
      } else {
        <rect y="-15" width="19" height="15"/>
        <path class="roof" d="M-2-15l11.5-9 4 3v-4h3v6.5l4.5 3.5z"/>
        <path class="pane" d="M3-11h4v5H3zM11-11h4v11h-4z"/>
      }
    </g>
  }
}

view Tower(water: Int, is_brimming: Bool) {
  live depth = if is_brimming { 50 } else { 50 * water / top_level }

  <g transform="translate(110 0)">
    <path
      class="girders"
      d="M-30 96l-10 84M30 96l10 84M-30 96l65 42-75 42M30 96l-65 42 75 42M-35 138h70"
    />
    <path class="downpipe" d="M0 96v84"/>
    <rect class="tank" x="-38" y="42" width="76" height="54" rx="3"/>
    <rect class="water" x="-36" y={94 - @depth} width="72" height={@depth}/>
    <path class="girders" d="M-38 60h76M-38 78h76"/>
    <path class="roof" d="M-45 43L0 20l45 23z"/>
    if is_brimming {
      <path class="spray" d="M-38 45q-14 4-16 60M38 45q14 4 16 60"/>
    }
  </g>
}

view PumpHouse() {
  <g transform="translate(400 0)">
    for puff in 0..3 {
      <circle class="smoke" cx="72" cy="26" r="7" style.animation-delay="{-2 * puff}s"/>
    }
    <path class="brick dark" d="M62 180l4-146h13l4 146zM63 30h19v7H63z"/>
    <path class="brick" d="M-88 180v-66h176v66zM-38 115V92L0 68l38 24v23z"/>
    <path
      class="roof"
      d="M-95 115l14-20h43v20zM95 115l-14-20H38v20zM-45 95L0 62l45 33-4 3L0 70l-41 28z"
    />
    <circle class="stone" cy="96" r="10"/>
    <path class="hands" d="M0 89v7l5 3"/>
    <path class="stone" d="M-88 115h176v12H-88z"/>
    <text class="lettering" y="124.5">"BOROUGH WATERWORKS"</text>
    for x in [-74, -46, 30, 58] { <path class="lit" d="M{x} 168v-24a8 8 0 0 1 16 0v24z"/> }
    <path class="door" d="M-14 180v-32a14 14 0 0 1 28 0v32z"/>
  </g>
}

view Fountain(is_playing: Bool) {
  <g transform="translate(518 178)">
    if is_playing {
      <path class="spray jets" d="M0-24q-12-44-22 16M0-24q12-44 22 16M0-24v-40"/>
    }
    <path class="stone" d="M-20 0l-3-8h20v-12l-8-5h22l-8 5v12h20l-3 8z"/>
  </g>
}

view Flowers() {
  for flower in 0..26 {
    <g class="flower tint-{flower % 3}" transform="translate({12 + flower * 31} 180)">
      <path d="M0 0v-9"/>
      <circle cy="-10" r="3.2"/>
    </g>
  }
}

view Leak() {
  <g class="leak" transform="translate(225 178)">
    <path
      class="spray"
      d="M0 0q-14-120-36-4M0 0q14-130 38-4M0 0q-4-90-16-4M0 0q6-100 18-4M0 0v-78"
    />
    <ellipse class="water" rx="44" ry="4"/>
  </g>
}

view Inspector() {
  <g class="inspector" transform="translate(272 178)">
    <path d="M-6 0v-14h-3l3-22h12l3 22H6V0H2v-14h-4V0z"/>
    <circle cy="-41" r="5.5" fill="#ecc39c"/>
    <path d="M-9-43h18v-2H6a6 7 0 0 0-12 0h-3z"/>
    <rect x="7" y="-33" width="9" height="12" fill="#fffaee"/>
  </g>
}
