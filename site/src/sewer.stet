// A branching sewer, as plain numbers. Point 0 is the outfall. Every other point has one pipe that
// leaves it, and that pipe goes by the point's number.

pub const outfall = 0

pub data Pipe { into: Size, metres: u16 }

// Each pipe runs into a point with a lower number, so there are no loops, and all the water gets
// to the outfall. The outfall's own entry in the list is never read.
pub type Sewer { pipes: List<Pipe> }
  claim @pipes.size > 0
  claim every pipe in 1..@pipes.size { @pipes[pipe].into < pipe and @pipes[pipe].metres > 0 }

pub fn Sewer.new() -> Sewer { Sewer { pipes: [Pipe { into: outfall, metres: 0 }] } }

// Adds a point, with a pipe from it to a point that's already there.
pub fn Sewer.add(edit self, into: Size, metres: u16) {
  require into < @size() and metres > 0

  @pipes.push(Pipe { into, metres })
}

// The number of points, which is one more than the number of pipes.
pub fn Sewer.size(self) -> Size { @pipes.size }

pub fn Sewer.has_pipe(self, pipe: Int) -> Bool { outfall < pipe < @size() }

// The point at the downstream end of a pipe.
pub fn Sewer.lower_end(self, pipe: Size) -> Size { @pipes[pipe].into }

pub fn Sewer.length(self, pipe: Size) -> Int { @pipes[pipe].metres }

// One metre of a pipe, counting from 1 at its top.
pub data Place { pipe: Size, metre: Int }

pub fn Sewer.has_place(self, place: Place) -> Bool {
  @has_pipe(place.pipe) and 1 <= place.metre <= @length(place.pipe)
}

// A pipe or a part of one. Its ends are given in metres below the pipe's top.
pub data Span { pipe: Size, from: Int, to: Int } where 0 <= from < to

pub fn Span.length(self) -> Int { @to - @from }

pub fn Span.has(self, place: Place) -> Bool { place.pipe == @pipe and @from < place.metre <= @to }

pub fn Span.lowest(self) -> Place { Place { pipe: @pipe, metre: @to } }

pub fn Sewer.has_span(self, span: Span) -> Bool {
  @has_pipe(span.pipe) and span.to <= @length(span.pipe)
}

pub fn Sewer.whole(self, pipe: Size) -> Span { Span { pipe, from: 0, to: @length(pipe) } }

pub fn is_in(spans: [Span], place: Place) -> Bool { spans.any(span => span.has(place)) }

// The order is from the outfall upward. Two spans that overlap or touch in one pipe have none.
pub fn Span.is_before(self, other: Span) -> Bool {
  @pipe < other.pipe or (@pipe == other.pipe and @from > other.to)
}

// So no metre is counted twice.
pub spec fn are_in_order(spans: [Span]) -> Bool {
  every later in 0..spans.size {
    every earlier in 0..later { spans[earlier].is_before(spans[later]) }
  }
}

// What's left of a pipe without these spans, from its lower end.
pub fn Sewer.rest_of(self, pipe: Size, taken: [Span]) -> List<Span> {
  require @has_pipe(pipe)
  claim every place: Place {
    is_in(result, place) == (place.pipe == pipe and @has_place(place) and not is_in(taken, place))
  }

  claim result.all(span => span.pipe == pipe and @has_span(span)) and are_in_order(result)
  claim if taken.is_empty() { result == [@whole(pipe)] }

  here = taken.filter(span => span.pipe == pipe)
  if here.is_empty() { return [@whole(pipe)] }

  var found = List<Span>(), to = @length(pipe)
  for metre in reverse 0..=@length(pipe) {
    // The metres below `to` are done, and none of those from here down to it is taken.
    invariant metre <= to <= @length(pipe) and (metre >= 0 or to == -1)
    invariant every place: Place {
      is_in(found, place)
        == (place.pipe == pipe
          and @has_place(place)
          and place.metre > to
          and not is_in(here, place))
    }

    invariant every place: Place {
      if place.pipe == pipe and metre < place.metre <= to { not is_in(here, place) }
    }

    invariant found.all(span => span.pipe == pipe and @has_span(span) and span.from > to)
      and are_in_order(found)

    if metre == 0 or is_in(here, Place { pipe, metre }) {
      if metre < to { found.push(Span { pipe, from: metre, to }) }
      to = metre - 1
    }
  }

  found
}

// The metres that are in both.
pub fn overlap(these: [Span], those: [Span]) -> List<Span> {
  claim every place: Place {
    is_in(result, place) == (is_in(these, place) and is_in(those, place))
  }

  var found = List<Span>()
  for one in these {
    for other in those {
      (from, to) = (max(one.from, other.from), min(one.to, other.to))
      if one.pipe == other.pipe and from < to { found.push(Span { pipe: one.pipe, from, to }) }
    }
  }

  found
}

// Splits spans that are in order into the runs that have no break.
pub fn Sewer.runs(self, spans: [Span]) -> List<List<Span>> {
  var found = List<List<Span>>()
  for i, span in spans {
    if i == 0 or not @runs_into(span, spans[i - 1]) { found.push([]) }
    found[found.size - 1].push(span)
  }

  found
}

fn Sewer.runs_into(self, upper: Span, lower: Span) -> Bool {
  upper.to == @length(upper.pipe) and @lower_end(upper.pipe) == lower.pipe and lower.from == 0
}

pub spec fn metres_in(spans: [Span]) -> Int { spans.sum(span => span.to - span.from) }

pub fn total_length(spans: [Span]) -> Int {
  claim result == metres_in(spans)

  spans.sum(span => span.length())
}

// What "downstream" means: the pipe is the one that leaves the point, or is downstream of where
// that one ends.
pub spec fn is_downstream(sewer: Sewer, pipe: Size, point: Size) -> Bool {
  decreases point
  claim if result { outfall < pipe <= point }

  sewer.has_pipe(point) and (pipe == point or is_downstream(sewer, pipe, sewer.lower_end(point)))
}

// Whether water from the point goes through the pipe on its way to the outfall.
pub fn Sewer.drains_through(self, point: Size, pipe: Size) -> Bool {
  claim result == is_downstream(self, pipe, point)

  var at = point
  while @has_pipe(at) and at > pipe { at = @lower_end(at) }

  @has_pipe(at) and at == pipe
}

// A point has one way out, so whatever drains through a pipe on it also drains through those below.
pub proof fn lower_pipe_takes_it_too(
  network: Sewer,
  start: Size,
  lower: Size,
  upper: Size,
  other: Size,
) {
  require is_downstream(network, lower, start) and is_downstream(network, upper, start)
  require lower <= upper and is_downstream(network, upper, other)
  decreases start + other
  claim is_downstream(network, lower, other)

  if start > upper {
    lower_pipe_takes_it_too(network, network.lower_end(start), lower, upper, other)
  } else if other > upper {
    lower_pipe_takes_it_too(network, start, lower, upper, network.lower_end(other))
  }
}
