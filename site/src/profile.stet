// The sewer seen from the side, along the way from one point down to the outfall.
import ./reach { Stretch }
import ./route
import ./sewer { Sewer, outfall }

// `metres` is the distance along the pipes from the profile's start.
pub data Stop { point: Size, metres: Int }

pub fn stops(network: Sewer, start: Size) -> List<Stop> {
  route.between(network, start, outfall).points
    .map(point => Stop { point, metres: route.between(network, start, point).metres })
}

pub fn position(way: [Stop], point: Size) -> Int? {
  way.first_where(stop => stop.point == point)?.metres
}

// Where each run that a hose reaches begins and ends, if it's along this way.
pub fn reached(network: Sewer, way: [Stop], stretches: [Stretch]) -> List<(Int, Int)> {
  network.runs(stretches.map(stretch => stretch.reached())).filter_map(run => {
    (top, bottom) = (run[run.size - 1], run[0])
    some(((try position(way, top.pipe)) + top.from, (try position(way, bottom.pipe)) + bottom.to))
  })
}
