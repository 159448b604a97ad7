// Everything below the ground. The pipes that are drawn here are the same at every works, and give
// nothing away.
import ../events { Sign }

const buried_pipes = "M110 186v44h-70v62h72v54H0M0 214h70v48h88M150 380v-58H74v58M158 214h-22v-28"
  + "M642 230h58v-44M800 226h-58v70h-64v50h122M642 262h130v118M712 380v-60h-70"

pub view Earth() {
  <rect y="186" width="800" height="194" fill="#3a2b20"/>
  <path d="M0 250q200-22 400 0t400-8v138H0z" fill="#30231a"/>
  <path d="M0 326q200 20 400-4t400 8v50H0z" fill="#261b15"/>
  <path class="buried" d={buried_pipes}/>
  for (x, y) in [(20, 268), (96, 316), (722, 218), (738, 328)] key x {
    <text class="query" x={x} y={y}>"?"</text>
  }
}

pub view Vault() {
  <defs>
    <pattern id="bricks" width="36" height="20" patternUnits="userSpaceOnUse">
      <rect width="36" height="20" fill="#4d3a33"/>
      <path d="M0 .5h36M0 10.5h36M.5 0v10M18.5 10v10" stroke="#3e2e29"/>
    </pattern>
    <radialGradient id="lamplight">
      <stop stop-color="#ffd98a" stop-opacity="0.5"/>
      <stop offset="1" stop-color="#ffd98a" stop-opacity="0"/>
    </radialGradient>
  </defs>
  <path class="vault" d="M160 370V236q0-38 60-38h360q60 0 60 38v134z" fill="url(#bricks)"/>
  <ellipse cx="400" cy="288" rx="230" ry="90" fill="url(#lamplight)"/>
  <rect x="160" y="356" width="480" height="14" fill="#6b5a4c"/>
}

pub view Valve(is_turning: Bool, is_knocking: Bool, on.grip) {
  <g class.knocking={is_knocking}>
    <path class="main" d="M160 292h480M400 292v64"/>
    <path class="shine" d="M160 286h480"/>
    for x in [190, 340, 452, 602] {
      <rect class="flange" x={x} y="277" width="8" height="30" rx="2"/>
    }
    if is_knocking {
      <path
        class="knocks"
        d="M176 272l-7-10M194 270v-12M212 272l7-10M588 272l-7-10M606 270v-12M624 272l7-10"
      />
    }
  </g>
  <g class="valve" role="presentation" transform="translate(400 292)" on.click={on.grip()}>
    <circle class="flange" r="24"/>
    <g class="wheel" class.turning={is_turning}>
      <circle r="38" stroke-width="9" fill="transparent"/>
      <path d="M0-38V38M-33-19l66 38M-33 19l66-38" stroke-width="5.5"/>
      <circle class="glint" r="40" pathLength="100"/>
    </g>
    <circle r="8" fill="#e2b95c" stroke="#7c5c1c" stroke-width="2"/>
  </g>
}

pub view Floodwater(signs: [Sign]) {
  if signs.has(:flood) {
    <path class="flood" d="M160 370v-34{"q15-6 30 0t30 0".repeat(8)}v34z"/>
  }
  if signs.has(:rust) {
    <path class="drips" d="M194 308v48M344 308v48M456 308v48M606 308v48"/>
  }
  if signs.has(:eels) {
    for x in [180, 300, 455, 570] {
      <g class="eel" transform="translate({x} 362)">
        <path d="M0 0q7-9 14 0t14 0 14-3"/>
        <circle cx="42" cy="-4" r="1.2"/>
      </g>
    }
  }
}
