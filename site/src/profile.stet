// The sewer seen from the side, along the way from one point down to the outfall.
import ./reach { Stretch }
import ./route
import ./sewer { Sewer, outfall }

// `metres` is the distance along the pipes from the profile's start.
pub data Stop { point: Size, metres: Int }

pub fn stops(network: Sewer, start: Size) -> List<Stop> {
  route.between(network, start, outfall).points
    .map(point => Stop { point, metres: route.between(network, start, point).metres })
}

pub fn position(way: [Stop], point: Size) -> Int? {
  way.first_where(stop => stop.point == point)?.metres
}

// Where the part that a hose reaches begins and ends, or none if it isn't along this way.
pub fn reached(way: [Stop], stretches: [Stretch]) -> (Int, Int)? {
  var ends = List<Int>()
  for stretch in stretches {
    entry = try position(way, try stretch.approach.points.last())
    ends.extend([
      entry,
      if stretch.enters_at_top() { entry + stretch.metres } else { entry - stretch.metres },
    ])
  }

  (try ends.min(), try ends.max())
}
