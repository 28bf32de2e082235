// How far a hose gets into a pipe, when it's fed in at a cover.
import ./route { Route, distance, is_route, route_length }
import ./sewer { Sewer }

pub const longest_hose = 999

// A length in metres.
pub type Hose = Int where 0 <= it <= longest_hose

// The hose follows `approach` to one end of the pipe, and goes `metres` into it.
pub type Stretch { pub readonly pipe: Size, pub readonly approach: Route, pub readonly metres: Int }
  claim @approach.metres >= 0 and @metres > 0 and @approach.metres + @metres <= longest_hose

// The length of hose that's paid out.
pub fn Stretch.run(self) -> Int { @approach.metres + @metres }

pub fn Stretch.enters_at_top(self) -> Bool { @approach.points.last() == @pipe }

pub spec fn to_nearer_end(network: Sewer, cover: Size, pipe: Size) -> Int {
  if not network.has_pipe(pipe) { return 0 }
  min(distance(network, cover, pipe), distance(network, cover, network.lower_end(pipe)))
}

// How much of the pipe is within the hose's length of the cover.
pub spec fn in_reach(network: Sewer, cover: Size, pipe: Size, hose: Hose) -> Int {
  if not network.has_pipe(pipe) { return 0 }
  max(0, min(hose - to_nearer_end(network, cover, pipe), network.length(pipe)))
}

// The hose that it takes to get through one metre of a pipe, counting from 1 at the pipe's top.
pub spec fn hose_needed(network: Sewer, cover: Size, pipe: Size, metre: Int) -> Int {
  if not network.has_pipe(pipe) { return 0 }
  by_top = distance(network, cover, pipe) + metre
  by_bottom = distance(network, cover, network.lower_end(pipe)) + network.length(pipe) + 1 - metre
  min(by_top, by_bottom)
}

// Whether a hose of this length gets through every metre of these pipes.
pub spec fn reaches_all(network: Sewer, cover: Size, pipes: [Size], hose: Int) -> Bool {
  every pipe in pipes {
    network.has_pipe(pipe) and every metre in 1..=network.length(pipe) {
      hose_needed(network, cover, pipe, metre) <= hose
    }
  }
}

// Whether that metre of its pipe is part of the stretch.
pub spec fn takes_in(network: Sewer, stretch: Stretch, metre: Int) -> Bool {
  network.has_pipe(stretch.pipe)
    and if stretch.enters_at_top() {
      metre <= stretch.metres
    } else {
      metre > network.length(stretch.pipe) - stretch.metres
    }
}

// The stretch could really be laid: it follows pipes all the way from the cover, and it takes no
// more hose than there is.
pub spec fn can_be_laid(network: Sewer, cover: Size, hose: Hose, stretch: Stretch) -> Bool {
  points = stretch.approach.points
  network.has_pipe(stretch.pipe)
    and (is_route(network, points, cover, stretch.pipe)
      or is_route(network, points, cover, network.lower_end(stretch.pipe)))
    and stretch.approach.metres == route_length(network, points)
    and 0 < stretch.metres <= network.length(stretch.pipe)
    and stretch.approach.metres + stretch.metres <= hose
}

// The stretch goes into its pipe by the shortest way, and as far as the hose will go. So it has
// each metre that's within the hose's length, and no other.
pub spec fn is_furthest(network: Sewer, cover: Size, hose: Hose, stretch: Stretch) -> Bool {
  network.has_pipe(stretch.pipe)
    and stretch.approach.metres == to_nearer_end(network, cover, stretch.pipe)
    and stretch.metres == in_reach(network, cover, stretch.pipe, hose)
    and every metre in 1..=network.length(stretch.pipe) {
      takes_in(network, stretch, metre)
        == (hose_needed(network, cover, stretch.pipe, metre) <= hose)
    }
}

// These are the hose's stretches into these pipes, with none left out.
pub spec fn are_all_in_reach(
  network: Sewer,
  cover: Size,
  pipes: [Size],
  hose: Hose,
  found: [Stretch],
) -> Bool {
  found.all(stretch => pipes.has(stretch.pipe) and is_furthest(network, cover, hose, stretch))
    and every pipe in pipes {
      in_reach(network, cover, pipe, hose) == 0 or found.any(stretch => stretch.pipe == pipe)
    }
}

// This is none for a hose that stops short of the pipe, or just at its mouth.
pub fn stretch_into(network: Sewer, cover: Size, pipe: Size, hose: Hose) -> Stretch? {
  require cover < network.size() and network.has_pipe(pipe)
  claim (result is none) == (in_reach(network, cover, pipe, hose) == 0)
  claim if result is some(stretch) {
    stretch.pipe == pipe
      and is_furthest(network, cover, hose, stretch)
      and can_be_laid(network, cover, hose, stretch)
  }

  proof route.far_end_is_a_length_further(network, cover, pipe)
  to_top = route.between(network, cover, pipe)
  to_bottom = route.between(network, cover, network.lower_end(pipe))
  approach = if to_top.metres < to_bottom.metres { to_top } else { to_bottom }
  if approach.metres >= hose { return none }
  Stretch { pipe, approach, metres: min(hose - approach.metres, network.length(pipe)) }
}

// The parts of these pipes that the hose gets into.
pub fn stretches(network: Sewer, cover: Size, pipes: [Size], hose: Hose) -> List<Stretch> {
  require cover < network.size() and pipes.all(pipe => network.has_pipe(pipe))
  claim result.is_empty() == pipes.all(pipe => in_reach(network, cover, pipe, hose) == 0)
  claim every stretch in result {
    pipes.has(stretch.pipe) and can_be_laid(network, cover, hose, stretch)
  }

  claim are_all_in_reach(network, cover, pipes, hose, result)
  claim result.sum(stretch => stretch.metres)
    == pipes.sum(pipe => in_reach(network, cover, pipe, hose))

  var found = List<Stretch>()
  for pipe in pipes {
    if stretch_into(network, cover, pipe, hose) is some(stretch) { found.push(stretch) }
  }

  found
}

// A hose has to get through the last metre of each pipe, which is at its far end.
pub proof fn reaches_all_by_far_ends(network: Sewer, cover: Size, pipes: [Size], hose: Int) {
  require cover < network.size() and pipes.all(pipe => network.has_pipe(pipe))
  claim reaches_all(network, cover, pipes, hose)
    == pipes.all(pipe => to_nearer_end(network, cover, pipe) + network.length(pipe) <= hose)

  prove every pipe in pipes {
    max(
      hose_needed(network, cover, pipe, 1),
      hose_needed(network, cover, pipe, network.length(pipe)),
    ) == to_nearer_end(network, cover, pipe) + network.length(pipe)
  } by {
    route.far_end_is_a_length_further(network, cover, pipe)
  }
}
