// How far a hose gets into a pipe, when it's fed in at a cover.
import ./route { Route, distance, is_route, route_length }
import ./sewer { Place, Sewer, Span, is_in }

pub const longest_hose = 999

// A length in metres.
pub type Hose = Int where 0 <= it <= longest_hose

// The hose follows `approach` to one end of the span's pipe. It gets to the span when `away` metres
// are paid out, and goes `metres` into it.
pub type Stretch {
  pub readonly span: Span,
  pub readonly approach: Route,
  pub readonly away: Int,
  pub readonly metres: Int,
}
  claim 0 <= @approach.metres <= @away and @away + @metres <= longest_hose
  claim 0 < @metres <= @span.length()

// The length of hose that's paid out.
pub fn Stretch.run(self) -> Int { @away + @metres }

pub fn Stretch.enters_at_top(self) -> Bool { @approach.points.last() == @span.pipe }

// The part of the span that the hose gets through.
pub fn Stretch.reached(self) -> Span {
  if @enters_at_top() {
    Span { ..@span, to: @span.from + @metres }
  } else {
    Span { ..@span, from: @span.to - @metres }
  }
}

pub spec fn to_nearer_end(network: Sewer, cover: Size, span: Span) -> Int {
  if not network.has_span(span) { return 0 }
  min(
    distance(network, cover, span.pipe) + span.from,
    distance(network, cover, network.lower_end(span.pipe)) + network.length(span.pipe) - span.to,
  )
}

// How much of the span is within the hose's length of the cover.
pub spec fn in_reach(network: Sewer, cover: Size, span: Span, hose: Hose) -> Int {
  if not network.has_span(span) { return 0 }
  max(0, min(hose - to_nearer_end(network, cover, span), span.length()))
}

// The hose that it takes to get through one metre of a pipe, counting from 1 at the pipe's top.
pub spec fn hose_needed(network: Sewer, cover: Size, pipe: Size, metre: Int) -> Int {
  if not network.has_pipe(pipe) { return 0 }
  by_top = distance(network, cover, pipe) + metre
  by_bottom = distance(network, cover, network.lower_end(pipe)) + network.length(pipe) + 1 - metre
  min(by_top, by_bottom)
}

// Whether a hose of this length gets through every metre of these spans.
pub spec fn reaches_all(network: Sewer, cover: Size, spans: [Span], hose: Int) -> Bool {
  every span in spans {
    network.has_span(span) and every metre in span.from + 1..=span.to {
      hose_needed(network, cover, span.pipe, metre) <= hose
    }
  }
}

// Whether that metre of its span is part of the stretch.
pub spec fn takes_in(stretch: Stretch, metre: Int) -> Bool {
  if stretch.enters_at_top() {
    metre <= stretch.span.from + stretch.metres
  } else {
    metre > stretch.span.to - stretch.metres
  }
}

// The stretch could really be laid: it follows pipes all the way from the cover, and it takes no
// more hose than there is.
pub spec fn can_be_laid(network: Sewer, cover: Size, hose: Hose, stretch: Stretch) -> Bool {
  (span, points) = (stretch.span, stretch.approach.points)
  along_the_pipe = stretch.away - stretch.approach.metres
  network.has_span(span)
    and ((is_route(network, points, cover, span.pipe) and along_the_pipe == span.from)
      or (is_route(network, points, cover, network.lower_end(span.pipe))
        and along_the_pipe == network.length(span.pipe) - span.to))
    and stretch.approach.metres == route_length(network, points)
    and 0 < stretch.metres <= span.length()
    and stretch.away + stretch.metres <= hose
}

// The stretch goes into its span by the shortest way, and as far as the hose will go. So it has
// each metre that's within the hose's length, and no other.
pub spec fn is_furthest(network: Sewer, cover: Size, hose: Hose, stretch: Stretch) -> Bool {
  span = stretch.span
  network.has_span(span)
    and stretch.away == to_nearer_end(network, cover, span)
    and stretch.metres == in_reach(network, cover, span, hose)
    and every metre in span.from + 1..=span.to {
      takes_in(stretch, metre) == (hose_needed(network, cover, span.pipe, metre) <= hose)
    }
}

// These are the hose's stretches into these spans, with none left out.
pub spec fn are_all_in_reach(
  network: Sewer,
  cover: Size,
  spans: [Span],
  hose: Hose,
  found: [Stretch],
) -> Bool {
  found.all(stretch => spans.has(stretch.span) and is_furthest(network, cover, hose, stretch))
    and every span in spans {
      in_reach(network, cover, span, hose) == 0 or found.any(stretch => stretch.span == span)
    }
}

// This is none for a hose that stops short of the span, or just at its end.
pub fn stretch_into(network: Sewer, cover: Size, span: Span, hose: Hose) -> Stretch? {
  require cover < network.size() and network.has_span(span)
  claim (result is none) == (in_reach(network, cover, span, hose) == 0)
  claim if result is some(stretch) {
    stretch.span == span
      and is_furthest(network, cover, hose, stretch)
      and can_be_laid(network, cover, hose, stretch)
  }

  proof route.far_end_is_a_length_further(network, cover, span.pipe)
  to_top = route.between(network, cover, span.pipe)
  to_bottom = route.between(network, cover, network.lower_end(span.pipe))
  (away, approach) = if to_top.metres < to_bottom.metres {
    (to_top.metres + span.from, to_top)
  } else {
    (to_bottom.metres + network.length(span.pipe) - span.to, to_bottom)
  }

  if away >= hose { return none }
  Stretch { span, approach, away, metres: min(hose - away, span.length()) }
}

// The parts of these spans that the hose gets into.
pub fn stretches(network: Sewer, cover: Size, spans: [Span], hose: Hose) -> List<Stretch> {
  require cover < network.size() and spans.all(span => network.has_span(span))
  claim result.is_empty() == spans.all(span => in_reach(network, cover, span, hose) == 0)
  claim every stretch in result {
    spans.has(stretch.span) and can_be_laid(network, cover, hose, stretch)
  }

  claim are_all_in_reach(network, cover, spans, hose, result)
  claim result.sum(stretch => stretch.metres)
    == spans.sum(span => in_reach(network, cover, span, hose))

  var found = List<Stretch>()
  for span in spans {
    if stretch_into(network, cover, span, hose) is some(stretch) { found.push(stretch) }
  }

  found
}

// Whether one pass of the hose gets through all of these stretches from one cover. They then lie on
// its way to the furthest.
pub fn is_one_pass(network: Sewer, found: [Stretch]) -> Bool {
  furthest = found.max_by(stretch => stretch.run()) else return true
  passed = furthest.approach.points
  found.all(stretch => {
    pipe = stretch.span.pipe
    pipe == furthest.span.pipe or (passed.has(pipe) and passed.has(network.lower_end(pipe)))
  })
}

// A hose has to get through the last metre of each span, which is at its far end.
pub proof fn reaches_all_by_far_ends(network: Sewer, cover: Size, spans: [Span], hose: Int) {
  require cover < network.size() and spans.all(span => network.has_span(span))
  claim reaches_all(network, cover, spans, hose)
    == spans.all(span => to_nearer_end(network, cover, span) + span.length() <= hose)

  prove every span in spans {
    max(
      hose_needed(network, cover, span.pipe, span.from + 1),
      hose_needed(network, cover, span.pipe, span.to),
    ) == to_nearer_end(network, cover, span) + span.length()
  } by {
    route.far_end_is_a_length_further(network, cover, span.pipe)
  }
}

// A hose gets into a span just when it gets through the metre at one of its ends.
pub proof fn in_reach_by_the_metre(network: Sewer, cover: Size, spans: [Span], hose: Hose) {
  require spans.all(span => network.has_span(span))
  claim spans.any(span => in_reach(network, cover, span, hose) > 0) == any place: Place {
    is_in(spans, place) and hose_needed(network, cover, place.pipe, place.metre) <= hose
  }

  if spans.first_where(span => in_reach(network, cover, span, hose) > 0) is some(span) {
    (top, bottom) = (Place { pipe: span.pipe, metre: span.from + 1 }, span.lowest())
    prove is_in(spans, top) and is_in(spans, bottom)
    prove hose_needed(network, cover, top.pipe, top.metre) <= hose
      or hose_needed(network, cover, bottom.pipe, bottom.metre) <= hose
  }
}
