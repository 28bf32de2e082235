// The village's sewer, as the rules need it. A point's number is its place in the survey.
import ./reach { Stretch }
import ./sewer { Sewer }
import ./shortlist { Cover }
import ./survey { Site, Spot, sites }

pub const units_per_metre = 3.0

pub const network: Sewer = lay_pipes()

pub const points: List<Size> = List.filled_by(sites.size, point => point)

pub const properties: List<Size> = points.filter(point => is_property(point))

pub const covers: List<Cover> = points.filter_map(point => cover_at(point))

// Lengths are taken from the map, so that what's drawn and what's measured can't disagree.
fn lay_pipes() -> Sewer {
  var laid = Sewer()
  for site in sites[1..] {
    into = point(site.into)
    (across, down) = (site.at.x - sites[into].at.x, site.at.y - sites[into].at.y)
    metres = (across.hypot(down) / units_per_metre).round()
    laid.add(into, u16(metres.to_int_clamped(1, 999)))
  }

  laid
}

pub fn find(name: Str) -> Size? { sites.find_where(site => site.name == name) }

pub fn point(name: Str) -> Size { find(name) else panic("the survey has no site of this name") }

pub fn name(point: Size) -> Text { sites[point].name }

pub fn is_property(point: Size) -> Bool { sites[point].kind is :house | :building }

pub fn cover_at(point: Size) -> Cover? {
  site = sites[point]
  if site.kind != :cover { return none }
  Cover {
    point,
    depth_cm: site.depth_cm,
    traffic: site.street.traffic,
    is_private: site.street.is_private,
  }
}

// The way that a pipe runs on the map, in degrees clockwise from east.
pub fn bearing(pipe: Size) -> F64 {
  (from, to) = (sites[pipe].at, sites[network.lower_end(pipe)].at)
  (to.y - from.y).atan2(to.x - from.x).to_degrees()
}

// The corners of a hose on the map, from its cover to its tip.
pub fn hose_line(stretch: Stretch) -> List<Spot> {
  (top, bottom) = (sites[stretch.pipe].at, sites[network.lower_end(stretch.pipe)].at)
  share = F64(stretch.metres) / F64(network.length(stretch.pipe))
  tip = if stretch.enters_at_top() { top.toward(bottom, share) } else { bottom.toward(top, share) }
  stretch.approach.points.map(corner => sites[corner].at) + [tip]
}

// The middle of one metre of a pipe, counting from 1 at its top.
pub fn spot_in(pipe: Size, metre: Int) -> Spot {
  share = (F64(metre) - 0.5) / F64(network.length(pipe))
  sites[pipe].at.toward(sites[network.lower_end(pipe)].at, share)
}
