// The true plumbing, as the lost drawings would have shown it.
import icons { Icon }
import ../calendar { deed_year, first_turn_of, keeper_count, years_between, years_for }
import ../century { Dig }
import ../events { Deed, Sign }
import ../phrases { capitalized }
import ../plumbing { Plumbing }
import ../reckoning
import ../views/symbols { deed_icon, sign_icon }
import ./sheet { deed_y, left, right, sign_x, sign_y, year_x }

pub view Blueprint(dig: Dig) {
  <rect class="ground" width={sheet.width} height={sheet.height}/>
  <text class="heading" x="14" y="26">"WHAT YOU DID"</text>
  <text class="heading" x={sign_x - 12} y="26">"WHAT CAME OF IT"</text>
  <text class="heading" x="14" y={sheet.height - 18}>
    "BOROUGH WATERWORKS · THE PIPES AS FOUND"
  </text>
  for keeper in 0..=keeper_count {
    year = deed_year(first_turn_of(keeper))
    <path class="decade" d="M{year_x(year)} 34V{sheet.bottom}"/>
    <text class="date" x={year_x(year)} y="26">"{year}"</text>
  }
  for deed in Deed.all {
    <Inlet deed={deed} is_live={not dig.plumbing.signs_from(deed).is_empty()}/>
  }
  for sign in Sign.all {
    <Outlet plumbing={dig.plumbing} sign={sign} is_proved={reckoning.is_proved(dig, sign)}/>
  }
  for turn, past in dig.lore.turns key turn {
    for deed in past.deeds {
      <circle class="done {deed.name}" cx={year_x(deed_year(turn))} cy={deed_y(deed)} r="3.5"/>
    }
  }
}

// A deed that does nothing ends in a cap.
view Inlet(deed: Deed, is_live: Bool) {
  <g class="inlet" class.dead={not is_live} transform="translate(0 {deed_y(deed)})">
    <g transform="translate(14 -9)"><Icon name={deed_icon(deed)} width="18" height="18"/></g>
    <text x="38" y="5">{capitalized(phrases.order(deed))}</text>
    if not is_live {
      <path class="guide" d="M{left} 0H{right}"/>
      <path class="stub" d="M{left - 22} 0h11m0-7v14"/>
    }
  </g>
}

view Outlet(plumbing: Plumbing, sign: Sign, is_proved: Bool) {
  live y = sign_y(plumbing, sign)

  <g class="outlet" class.welcome={sign.is_welcome} id="outlet-{sign.name}">
    match plumbing.law(sign) {
      :pipe(cause, delay) => {
        <Pipe path="M{left - 22} {deed_y(cause)}H{right + 12}V{@y}{coil(delay)}H{sign_x - 14}"/>
        <text class="timing" x={sign_x + 20} y={@y + 14}>"{years_for(delay)} years later"</text>
      }
      :siphon(period) => {
        <text class="siphon" x="38" y={@y + 5}>"Nobody: a siphon"</text>
        <Pipe path="M{left - 30} {@y + 12}v-20a7 7 0 0 1 14 0v8H{sign_x - 14}"/>
        <text class="timing" x={sign_x + 20} y={@y + 14}>
          "every {years_between(period)} years"
        </text>
      }
    }
    <g transform="translate({sign_x - 7} {@y - 10})">
      <Icon name={sign_icon(sign)} width="20" height="20"/>
    </g>
    <text class="sign" x={sign_x + 20} y={@y - 1}>{capitalized(phrases.noun(sign))}</text>
    if is_proved {
      <g class="seal" transform="translate({sheet.width - 20} {@y})">
        <circle r="11"/>
        <path d="M-5 0l3.5 4 6.5-8"/>
      </g>
    }
  </g>
}

// The longer a pipe takes to answer, the more bends it has.
fn coil(delay: Int) -> Text {
  "h8" + "v-7a4.5 4.5 0 0 1 9 0v14a4.5 4.5 0 0 0 9 0v-7".repeat(delay)
}

view Pipe(path: Str) {
  <path class="casing" d={path}/>
  <path class="wall" d={path}/>
  <path class="bore" d={path}/>
}
