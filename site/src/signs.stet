// The things that stand on the map: properties, covers and the pumping station.
import widgets/toasts
import ./answer
import ./job
import ./practice
import ./survey { Site, sites }
import ./town
import ./words

pub view PropertySign(point: Size) {
  site = sites[point]

  <g
    class="property"
    transform="translate({site.at.x} {site.at.y})"
    role="checkbox"
    tabindex="0"
    aria-label={site.name}
    aria-checked={job.flow_at(point) == :backing_up}
    on.click={tick(point)}
    on.keydown.space.prevent={tick(point)}
    on.keydown.enter={tick(point)}
  >
    if answer.is_in_conflict(point) {
      <ellipse class="alarm" rx={if site.kind == :building { 50 } else { 27 }} ry="27"/>
    }
    if site.kind == :building {
      <rect x="-38" y="-16" width="76" height="32" rx="3"/>
    } else {
      <rect
        x="-14"
        y="-16"
        width="28"
        height="32"
        rx="3"
        transform="rotate({town.bearing(point)})"
      />
    }
    <text>{site.sign}</text>
  </g>
}

fn tick(property: Size) {
  if practice.is_on {
    toasts.show(
      "Nobody answers the door at this hour. In practice, only the covers can tell you more."
    )
  } else {
    job.toggle(property, :backing_up)
  }
}

pub view CoverSign(point: Size) {
  site = sites[point]
  is_chosen = job.chosen?.point == point
  seen = job.flow_at(point)
  label = if seen is some(flow) {
    "Cover {site.name}, {words.flow(flow)}"
  } else {
    "Cover {site.name}"
  }

  <g
    class="cover"
    class.advised={answer.next_step?.candidate().cover.point == point}
    class.listed={answer.is_shortlisted(point)}
    transform="translate({site.at.x} {site.at.y})"
    role="button"
    tabindex="0"
    aria-label={label}
    aria-pressed={is_chosen}
    data-name={site.name}
    data-flow={seen?.name}
    on.click={job.choose(point)}
    on.keydown.space.prevent={job.choose(point)}
    on.keydown.enter={job.choose(point)}
  >
    if answer.is_in_conflict(point) { <circle class="alarm" r="22"/> }
    <circle class="beacon" r="19"/>
    <circle class="rim" r="19"/>
    <circle class="lid" r="13"/>
    <text>{site.sign}</text>
  </g>
}

pub view StationSign(site: Site) {
  <g class="station" transform="translate({site.at.x} {site.at.y})">
    <rect x="-32" y="-18" width="64" height="36" rx="8"/>
    <text y="-7">"Pumping"</text>
    <text y="7">"station"</text>
  </g>
}
