// The things that stand on the map: properties, covers and the pumping station.
import ./job
import ./survey { Site, sites }
import ./town

pub view PropertySign(point: Size) {
  site = sites[point]

  <g
    class="property"
    transform="translate({site.at.x} {site.at.y})"
    role="checkbox"
    tabindex="0"
    aria-label={site.name}
    aria-checked={job.flow_at(point) == :backing_up}
    on.click={job.toggle(point, :backing_up)}
    on.keydown.space.prevent={job.toggle(point, :backing_up)}
    on.keydown.enter={job.toggle(point, :backing_up)}
  >
    if site.kind == :building {
      <rect x="-38" y="-16" width="76" height="32" rx="3"/>
    } else {
      <rect
        x="-14"
        y="-16"
        width="28"
        height="32"
        rx="3"
        transform="rotate({town.bearing(point)})"
      />
    }
    <text>{site.sign}</text>
  </g>
}

pub view CoverSign(point: Size) {
  site = sites[point]

  <g class="cover" transform="translate({site.at.x} {site.at.y})">
    <circle class="lid" r="13"/>
    <text>{site.sign}</text>
  </g>
}

pub view StationSign(site: Site) {
  <g class="station" transform="translate({site.at.x} {site.at.y})">
    <rect x="-32" y="-18" width="64" height="36" rx="8"/>
    <text y="-7">"Pumping"</text>
    <text y="7">"station"</text>
  </g>
}
