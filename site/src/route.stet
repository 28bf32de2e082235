// The way along the pipes from one point of a sewer to another. It may go with the flow or against
// it, and may turn at any junction.
import ./sewer { Sewer }

spec fn are_joined(network: Sewer, a: Size, b: Size) -> Bool {
  network.has_pipe(max(a, b)) and network.lower_end(max(a, b)) == min(a, b)
}

// Whether the points lead from one place to the other, with a pipe between each and the next.
pub spec fn is_route(network: Sewer, points: [Size], from: Size, to: Size) -> Bool {
  points.size > 0
    and points[0] == from
    and points[points.size - 1] == to
    and every i in 1..points.size { are_joined(network, points[i - 1], points[i]) }
}

// The metres of pipe along a route. Of two points that are joined, the pipe leaves the higher.
pub spec fn route_length(network: Sewer, points: [Size]) -> Int {
  if points.size < 2 { return 0 }
  pipe = max(points[0], points[1])
  (if network.has_pipe(pipe) { network.length(pipe) } else { 0 })
    + route_length(network, points[1..])
}

// The higher of two points can't be on the other's way out, so the way between them takes its pipe.
pub spec fn distance(network: Sewer, a: Size, b: Size) -> Int {
  decreases a + b
  claim result >= 0

  if a == b or not network.has_pipe(max(a, b)) { return 0 }
  if a > b {
    network.length(a) + distance(network, network.lower_end(a), b)
  } else {
    network.length(b) + distance(network, a, network.lower_end(b))
  }
}

pub data Route { points: List<Size>, metres: Int }

pub fn between(network: Sewer, from: Size, to: Size) -> Route {
  require from < network.size() and to < network.size()
  decreases from + to
  claim terminates
  claim is_route(network, result.points, from, to)
  claim result.metres == route_length(network, result.points)
  claim result.metres == distance(network, from, to)

  if from == to { return Route { points: [from], metres: 0 } }
  if from > to {
    rest = between(network, network.lower_end(from), to)
    Route { points: [from] + rest.points, metres: network.length(from) + rest.metres }
  } else {
    start = between(network, from, network.lower_end(to))
    Route { points: start.points + [to], metres: start.metres + network.length(to) }
  }
}

proof fn one_pipe_apart(network: Sewer, pipe: Size, to: Size) {
  require network.has_pipe(pipe) and to < network.size()
  decreases to
  claim (distance(network, pipe, to) - distance(network, network.lower_end(pipe), to)).abs()
    <= network.length(pipe)

  if to > pipe { one_pipe_apart(network, pipe, network.lower_end(to)) }
}

// So a cover is never ruled out by measuring the long way round.
pub proof fn no_route_is_shorter(network: Sewer, points: [Size], from: Size, to: Size) {
  require to < network.size() and is_route(network, points, from, to)
  claim distance(network, from, to) <= route_length(network, points)

  if points.size > 1 {
    no_route_is_shorter(network, points[1..], points[1], to)
    one_pipe_apart(network, max(from, points[1]), to)
  }
}

// There's only one way into a pipe: the way to its far end goes in at the near one.
pub proof fn far_end_is_a_length_further(network: Sewer, from: Size, pipe: Size) {
  require from < network.size() and network.has_pipe(pipe)
  decreases from
  claim (distance(network, from, pipe) - distance(network, from, network.lower_end(pipe))).abs()
    == network.length(pipe)

  if from > pipe {
    far_end_is_a_length_further(network, network.lower_end(from), pipe)
  }
}
