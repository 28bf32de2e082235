// A cut through the ground, from a backup down to the pumping station. Every suspect is along it.
import ./answer
import ./profile { Stop }
import ./survey { sites }
import ./town { network }

const left_edge = 44.0
const drawn_width = 912.0
const ground_level = 44.0
const units_per_cm = 0.16

// The way is stretched to fill the drawing, however long it is.
fn x_at(way: [Stop], metres: Int) -> F64 {
  (left_edge + drawn_width * F64(metres) / F64(way[way.size - 1].metres)).round()
}

fn floor_of(point: Size) -> F64 {
  (ground_level + F64(sites[point].depth_cm) * units_per_cm).round()
}

pub view SideView(start: Size) {
  way = profile.stops(network, start)

  <figure class="side-view">
    <svg
      viewBox="0 0 1000 158"
      role="img"
      aria-label="The sewer from the side, from {town.name(start)} to the pumping station"
    >
      <rect class="earth" y={ground_level} width="1000" height="120"/>
      <path class="surface" d="M0 {ground_level}H1000"/>
      if answer.hose_laid is some(listed)
          and profile.reached(way, listed.stretches) is some((from, to)) {
        <Reached
          left={x_at(way, from)}
          right={x_at(way, to)}
          label="{to - from} m in reach of {town.name(listed.cover.point)}"
        />
      }
      for stop in way key stop.point {
        if sites[stop.point].kind != :junction {
          <Shaft point={stop.point} x={x_at(way, stop.metres)}/>
        }
      }
      for i in 1..way.size {
        (top, bottom) = (way[i - 1], way[i])
        <path
          class="run"
          data-state={answer.pipe_states[top.point].name}
          d="M{x_at(way, top.metres)} {floor_of(top.point)}L{x_at(way, bottom.metres)} {floor_of(bottom.point)}"
        />
      }
      <text class="caption" x="14" y="147">"From the side: {way[way.size - 1].metres} m"</text>
    </svg>
  </figure>
}

view Shaft(point: Size, x: F64) {
  site = sites[point]
  depth = floor_of(point) - ground_level

  // A shaft is full wherever the blockage is, if it drains through every suspect.
  is_full = answer.suspects.all(span => network.drains_through(point, span.pipe))

  <g
    class="shaft"
    class.full={is_full}
    class.listed={answer.is_shortlisted(point)}
    transform="translate({x} {ground_level})"
  >
    <rect class="wall" x="-6" width="12" height={depth + 4.0}/>
    if is_full {
      <rect class="flood" x="-5" y="4" width="10" height={depth}/>
    }
    match site.kind {
      :cover => {
        <rect class="top" x="-10" y="-3" width="20" height="5" rx="2"/>
        <text y="-11">{site.name}</text>
      }
      :station => <path class="roof" d="M-16 0V-20H16V0ZM5 -20V-29H11V-20"/>
      else => <path class="roof" d="M-13 0V-16L0 -28L13 -16V0Z"/>
    }
  </g>
}

view Reached(left: F64, right: F64, label: Str) {
  <g class="reached">
    <rect x={left} y={ground_level} width={right - left} height="87"/>
    <path d="M{left} 126V131H{right}V126"/>
    <text x={((left + right) / 2.0).clamp(240.0, 860.0)} y="147">{label}</text>
  </g>
}
