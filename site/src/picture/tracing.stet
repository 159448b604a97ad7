// The handbook's ancestry, on tracing paper that lies over the blueprint. Each custom is a stroke
// along its deed's row, for as long as it lasted.
import ../calendar { deed_year, first_turn_of, sign_year }
import ../century { Dig }
import ../customs { Custom }
import ../epilogue { last_year }
import ../reckoning
import ./sheet { deed_y, left, right, sign_x, sign_y, siphon_y, year_x }

// The strokes run just above the pipes, so that both can be seen.
const lift = 13

fn birth_x(custom: Custom) -> Int { year_x(sign_year(custom.born)) }
fn stroke_y(custom: Custom) -> Int { deed_y(custom.belief.deed) - lift }

pub view Tracing(dig: Dig, selected: Size?, on.select: Size) {
  live customs = dig.lore.customs
  live family = if selected is some(id) { reckoning.lineage(@customs, id) } else { List<Size>() }

  <rect
    class="sheet"
    x={left - 8}
    y="36"
    width={right - left + 16}
    height={sheet.bottom - 36}
    rx="3"
  />
  for custom in @customs {
    if custom.parent is some(parent) {
      <path
        class="descent"
        class.traced={@family.has(custom.id)}
        d={descent(@customs[parent], custom)}
      />
    }
  }
  if selected is some(id) { <Mistake dig={dig} custom={@customs[id]}/> }
  for custom in @customs {
    <g
      class="life {custom.stage().name}"
      class.traced={@family.has(custom.id)}
      class.selected={selected == custom.id}
      id="life-{custom.number()}"
      role="presentation"
      on.click={on.select(custom.id)}
    >
      <Life custom={custom} heirs={reckoning.heirs(dig, custom)}/>
    </g>
  }
}

// A curve from the parent's stroke to the start of its child's. It arches if they share a row.
fn descent(parent: Custom, child: Custom) -> Text {
  (to_x, to_y, from_y) = (birth_x(child), stroke_y(child), stroke_y(parent))
  from_x = max(birth_x(parent), min(year_x(last_year(parent)), to_x - 26))
  if from_y == to_y {
    return "M{from_x} {from_y}Q{(from_x + to_x) / 2} {to_y - 28} {to_x} {to_y}"
  }

  "M{from_x} {from_y}Q{from_x} {to_y} {to_x} {to_y}"
}

view Life(custom: Custom, heirs: [Int]) {
  live y = stroke_y(custom)

  <path class="span" d="M{birth_x(custom)} {@y}H{year_x(last_year(custom))}"/>
  for keeper in heirs {
    <rect
      class="written"
      x={year_x(deed_year(first_turn_of(keeper))) - 4}
      y={@y - 6}
      width="8"
      height="12"
    />
  }
  <circle class="pin" cx={birth_x(custom)} cy={@y} r="9.5"/>
  <text x={birth_x(custom)} y={@y + 4}>"{custom.number()}"</text>
}

// The link that the staff imagined, and the one that really ran to their coincidence.
view Mistake(dig: Dig, custom: Custom) {
  live x = birth_x(custom)
  live y = stroke_y(custom)
  live believed_y = sign_y(dig.plumbing, custom.belief.sign)
  live source = match reckoning.true_cause(dig, custom.id) {
    some(cause) => (year_x(deed_year(cause.turn)), deed_y(cause.deed))
    none => (year_x(sign_year(reckoning.turn_of_sign(custom))), siphon_y)
  }

  <path
    class="believed"
    d="M{@x} {@y}C{@x + 80} {@y} {sign_x - 110} {@believed_y} {sign_x - 12} {@believed_y}"
  />
  <path class="really" d="M{@source.0} {@source.1}L{@x} {@y}"/>
  <circle class="cause" cx={@source.0} cy={@source.1} r="7"/>
}
