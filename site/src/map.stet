// The plan of the village and its sewer.
import extra/zoomable { Zoomable }
import ./answer
import ./job
import ./practice
import ./practice_parts { Burst }
import ./reach { Stretch }
import ./scenery { Scenery }
import ./sewer { Span }
import ./signs { CoverSign, PropertySign, StationSign }
import ./survey { Spot, sites }
import ./town { network }

pub view Map() {
  <Zoomable label="Map of the sewer" most={4.0} class="map">
    <svg
      viewBox="0 0 1000 660"
      role="group"
      aria-label="Nether Soaking"
      class.has-jets={not answer.jetted.is_empty()}
    >
      <Scenery/>
      if not answer.jetted.is_empty() {
        <path class="jetted" d={outline(answer.jetted.map(ends))}/>
      }
      // Each pipe is drawn over those that drain into it.
      for pipe in town.points[1..].reversed() key pipe { <Pipe pipe={pipe}/> }
      if answer.hose_laid is some(listed) { <LaidHose stretches={listed.stretches}/> }
      <StationSign site={sites[sewer.outfall]}/>
      for point in town.properties key point { <PropertySign point={point}/> }
      for cover in town.covers key cover.point { <CoverSign point={cover.point}/> }
      if practice.found is some(found) { <Burst found={found}/> }
      <ScaleBar/>
    </svg>
  </Zoomable>
}

fn outline(lines: [List<Spot>]) -> Text {
  lines
    .map(line => "M{line.map(spot => "{spot.x.to_fixed(1)} {spot.y.to_fixed(1)}").join("L")}")
    .join("")
}

fn ends(span: Span) -> List<Spot> {
  [span.from, span.to].map(metres => town.spot_along(span.pipe, F64(metres)))
}

view Pipe(pipe: Size) {
  (from, to) = (sites[pipe].at, sites[network.lower_end(pipe)].at)
  line = outline(answer.parts_in_state(pipe).map(ends))
  middle = from.toward(to, 0.5)

  <g
    class="pipe"
    class.drain={town.is_property(pipe)}
    data-from={town.name(pipe)}
    data-state={answer.pipe_states[pipe].name}
  >
    <path class="glow" d={line}/>
    <path class="bore" d={line}/>
    <path class="water" d={line}/>
    if not town.is_property(pipe) {
      <path
        class="arrow"
        d="M-4 -5L4 0L-4 5Z"
        transform="translate({middle.x} {middle.y}) rotate({town.bearing(pipe)})"
      />
    }
  </g>
}

view LaidHose(stretches: [Stretch]) {
  lines = stretches.map(town.hose_line)
  hose = outline(lines)

  <g class="laid-hose">
    <path class="casing" d={hose}/>
    <path class="core" d={hose}/>
    for i, stretch in stretches key i {
      // A nozzle shows where the hose runs out.
      if stretch.run() == job.hose and lines[i].last() is some(tip) {
        <circle class="nozzle" cx={tip.x.round()} cy={tip.y.round()} r="6"/>
      }
    }
  </g>
}

view ScaleBar() {
  <g class="scale" transform="translate(904 26)" aria-hidden="true">
    <path d="M0 -4V0H{25.0 * town.units_per_metre}V-4"/>
    <text x="-7" y="1">"25 m"</text>
  </g>
}
