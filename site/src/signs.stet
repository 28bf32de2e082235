// The things that stand on the map: properties, covers and the pumping station.
import ./survey { Site, sites }
import ./town { network }

pub view PropertySign(point: Size) {
  site = sites[point]

  <g class="property" transform="translate({site.at.x} {site.at.y})">
    if site.kind == :building {
      <rect x="-38" y="-16" width="76" height="32" rx="3"/>
    } else {
      <rect x="-14" y="-16" width="28" height="32" rx="3" transform="rotate({facing(point)})"/>
    }
    <text>{site.sign}</text>
  </g>
}

// A house faces along its own drain. The angle is in degrees.
fn facing(point: Size) -> F64 {
  (from, to) = (sites[point].at, sites[network.lower_end(point)].at)
  (to.y - from.y).atan2(to.x - from.x).to_degrees()
}

pub view CoverSign(point: Size) {
  site = sites[point]

  <g class="cover" transform="translate({site.at.x} {site.at.y})">
    <circle class="lid" r="13"/>
    <text>{site.sign}</text>
  </g>
}

pub view StationSign(site: Site) {
  <g class="station" transform="translate({site.at.x} {site.at.y})">
    <rect x="-32" y="-18" width="64" height="36" rx="8"/>
    <text y="-7">"Pumping"</text>
    <text y="7">"station"</text>
  </g>
}
