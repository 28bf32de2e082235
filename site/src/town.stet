// The village's sewer, as the rules need it. A point's number is its place in the survey.
import ./blockage { Flow, Report, explains }
import ./conflict
import ./reach { Stretch }
import ./sewer { Place, Sewer }
import ./shortlist { Cover }
import ./survey { Site, Spot, sites }

pub const units_per_metre = 3.0

pub const network: Sewer = lay_pipes()

pub const points: List<Size> = List.filled_by(sites.size, point => point)

pub const properties: List<Size> = points.filter(point => is_property(point))

pub const covers: List<Cover> = points.filter_map(point => cover_at(point))

// Lengths are taken from the map, so that what's drawn and what's measured can't disagree.
fn lay_pipes() -> Sewer {
  var laid = Sewer()
  for site in sites[1..] {
    into = point(site.into)
    (across, down) = (site.at.x - sites[into].at.x, site.at.y - sites[into].at.y)
    metres = (across.hypot(down) / units_per_metre).round()
    laid.add(into, u16(metres.to_int_clamped(1, 999)))
  }

  laid
}

pub fn find(name: Str) -> Size? { sites.find_where(site => site.name == name) }

pub fn point(name: Str) -> Size { find(name) else panic("the survey has no site of this name") }

pub fn name(point: Size) -> Text { sites[point].name }

pub fn is_property(point: Size) -> Bool { sites[point].kind is :house | :building }

pub fn cover_at(point: Size) -> Cover? {
  site = sites[point]
  if site.kind != :cover { return none }
  Cover {
    point,
    depth_cm: site.depth_cm,
    traffic: site.street.traffic,
    is_private: site.street.is_private,
  }
}

// The way that a pipe runs on the map, in degrees clockwise from east.
pub fn bearing(pipe: Size) -> F64 {
  (from, to) = (sites[pipe].at, sites[network.lower_end(pipe)].at)
  (to.y - from.y).atan2(to.x - from.x).to_degrees()
}

// The spot that's this far below the top of a pipe.
pub fn spot_along(pipe: Size, metres: F64) -> Spot {
  sites[pipe].at.toward(sites[network.lower_end(pipe)].at, metres / F64(network.length(pipe)))
}

// The corners of a hose on the map, from its cover to its tip.
pub fn hose_line(stretch: Stretch) -> List<Spot> {
  pipe = stretch.span.pipe
  (top, bottom) = (sites[pipe].at, sites[network.lower_end(pipe)].at)
  share = F64(stretch.run() - stretch.approach.metres) / F64(network.length(pipe))
  tip = if stretch.enters_at_top() { top.toward(bottom, share) } else { bottom.toward(top, share) }
  stretch.approach.points.map(corner => sites[corner].at) + [tip]
}

// The middle of one metre of a pipe, counting from 1 at its top.
pub fn spot_in(pipe: Size, metre: Int) -> Spot { spot_along(pipe, F64(metre) - 0.5) }

// Any cover can be looked under, but a property can only be said to be backing up.
pub fn can_be_seen(point: Size, flow: Flow) -> Bool {
  point < sites.size
    and (sites[point].kind == :cover or (is_property(point) and flow == :backing_up))
}

const last_pipe: Size = point("M1")
const a_drain: Size = properties[0]

// A blockage in the last pipe would back everything up, and one in a property's drain would leave
// every cover running freely.
pub proof fn reports_of_one_kind_agree(reports: [Report]) {
  require every report in reports {
    if report.flow() is some(flow) { can_be_seen(report.point, flow) }
  }

  claim conflict.each_kind_agrees(network, reports)

  prove network.has_pipe(last_pipe) and network.has_pipe(a_drain)
  prove every point in 0..sites.size {
    not can_be_seen(point, :backing_up) or network.drains_through(point, last_pipe)
  }

  prove every point in 0..sites.size {
    not can_be_seen(point, :running_freely) or not network.drains_through(point, a_drain)
  }

  prove explains(
    network,
    Place { pipe: last_pipe, metre: 1 },
    reports.filter(report => report.flow() == :backing_up),
  )
  prove explains(
    network,
    Place { pipe: a_drain, metre: 1 },
    reports.filter(report => report.flow() == :running_freely),
  )
}

// So a site that's saved by its name is the same site when it's read back.
pub proof fn names_lead_back() {
  claim every point in 0..sites.size { find(name(point)) == point }

  prove sites.all_distinct(site => site.name)
}
