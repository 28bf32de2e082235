// A cut through the ground, from a backup down to the pumping station. Every suspect is along it.
import ./answer
import ./profile { Stop }
import ./sewer { Span }
import ./shortlist { Candidate }
import ./survey { sites }
import ./town { network }

const left_edge = 44.0
const drawn_width = 912.0
const ground_level = 44.0
const units_per_cm = 0.16

// The way is stretched to fill the drawing, however long it is.
fn x_at(way: [Stop], metres: Int) -> F64 {
  (left_edge + drawn_width * F64(metres) / F64(way[way.size - 1].metres)).round()
}

fn floor_of(point: Size) -> F64 {
  (ground_level + F64(sites[point].depth_cm) * units_per_cm).round()
}

// A jet may have been made on another branch, which isn't drawn.
fn outline(way: [Stop], spans: [Span]) -> Text {
  spans
    .filter_map(it => "M{try corner(way, it.pipe, it.from)}L{try corner(way, it.pipe, it.to)}")
    .join("")
}

fn corner(way: [Stop], pipe: Size, metres: Int) -> Text? {
  (top, bottom) = (floor_of(pipe), floor_of(network.lower_end(pipe)))
  floor = top + (bottom - top) * F64(metres) / F64(network.length(pipe))
  "{x_at(way, (try profile.position(way, pipe)) + metres)} {floor.round()}"
}

pub view SideView(start: Size) {
  way = profile.stops(network, start)

  <figure class="side-view" class.has-jets={not answer.jetted.is_empty()}>
    <svg
      viewBox="0 0 1000 158"
      role="img"
      aria-label="The sewer from the side, from {town.name(start)} to the pumping station"
    >
      <rect class="earth" y={ground_level} width="1000" height="120"/>
      <path class="surface" d="M0 {ground_level}H1000"/>
      if answer.hose_laid is some(listed) { <Reached way={way} listed={listed}/> }
      for stop in way key stop.point {
        if sites[stop.point].kind != :junction {
          <Shaft point={stop.point} x={x_at(way, stop.metres)}/>
        }
      }
      if not answer.jetted.is_empty() { <path class="jetted" d={outline(way, answer.jetted)}/> }
      for stop in way[..way.size - 1] key stop.point {
        <path
          class="run"
          data-state={answer.pipe_states[stop.point].name}
          d={outline(way, answer.parts_in_state(stop.point))}
        />
      }
      <text class="caption" x="14" y="147">"From the side: {way[way.size - 1].metres} m"</text>
    </svg>
  </figure>
}

view Shaft(point: Size, x: F64) {
  site = sites[point]
  depth = floor_of(point) - ground_level

  // A shaft is full wherever the blockage is, if it drains through every suspect.
  is_full = answer.suspects.all(span => network.drains_through(point, span.pipe))

  <g
    class="shaft"
    class.full={is_full}
    class.listed={answer.is_shortlisted(point)}
    transform="translate({x} {ground_level})"
  >
    <rect class="wall" x="-6" width="12" height={depth + 4.0}/>
    if is_full {
      <rect class="flood" x="-5" y="4" width="10" height={depth}/>
    }
    match site.kind {
      :cover => {
        <rect class="top" x="-10" y="-3" width="20" height="5" rx="2"/>
        <text y="-11">{site.name}</text>
      }
      :station => <path class="roof" d="M-16 0V-20H16V0ZM5 -20V-29H11V-20"/>
      else => <path class="roof" d="M-13 0V-16L0 -28L13 -16V0Z"/>
    }
  </g>
}

view Reached(way: [Stop], listed: Candidate) {
  runs = profile.reached(network, way, listed.stretches)
  lowest = runs.first() else return
  middle = (x_at(way, runs[runs.size - 1].0) + x_at(way, lowest.1)) / 2.0

  <g class="reached">
    for i, run in runs key i {
      (left, right) = (x_at(way, run.0), x_at(way, run.1))
      <rect x={left} y={ground_level} width={right - left} height="87"/>
      <path d="M{left} 126V131H{right}V126"/>
    }
    <text x={middle.clamp(240.0, 860.0)} y="147">
      "{listed.metres} m in reach of {town.name(listed.cover.point)}"
    </text>
  </g>
}
