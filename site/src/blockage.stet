// Where a single blockage could be, given what the crew has seen. A blockage backs up every point
// that drains through its pipe, and leaves every other point running freely.
import ./reach { Hose }
import ./sewer { Place, Sewer, Span, is_downstream, is_in }

pub type Flow = backing_up | running_freely

// A jet that met nothing. What it rules out is fixed when it's recorded.
pub data Jet { length: Hose, ruled_out: List<Span> }

pub type Finding = saw(Flow) | met_nothing(Jet)
pub data Report { point: Size, finding: Finding }

pub fn tick(point: Size, flow: Flow) -> Report { Report { point, finding: :saw(flow) } }

// A jet doesn't say whether its cover is running freely.
pub fn Report.flow(self) -> Flow? {
  if @finding is :saw(flow) { flow } else { none }
}

pub fn Report.is_jet(self) -> Bool { @finding is :met_nothing(_) }

pub fn Report.has_jetted(self, place: Place) -> Bool {
  @finding is :met_nothing(jet) and is_in(jet.ruled_out, place)
}

// A blockage in this pipe would cause what was seen, if anything was.
pub fn Report.allows(self, network: Sewer, pipe: Size) -> Bool {
  claim result == (@is_jet() or is_downstream(network, pipe, @point) == (@flow() == :backing_up))

  @is_jet() or @flow() == flow_at(network, @point, pipe)
}

pub fn has_a_backup(reports: [Report]) -> Bool {
  reports.any(report => report.flow() == :backing_up)
}

// The report would be true if the blockage were here.
pub spec fn fits(network: Sewer, place: Place, report: Report) -> Bool {
  match report.finding {
    :saw(flow) => is_downstream(network, place.pipe, report.point) == (flow == :backing_up)
    :met_nothing(jet) => not is_in(jet.ruled_out, place)
  }
}

// A blockage here would cause all that was reported.
pub spec fn explains(network: Sewer, place: Place, reports: [Report]) -> Bool {
  network.has_place(place) and every report in reports { fits(network, place, report) }
}

// A blockage in this pipe would cause all that was ticked.
pub spec fn explains_ticks(network: Sewer, pipe: Size, reports: [Report]) -> Bool {
  network.has_pipe(pipe) and every report in reports {
    report.is_jet() or is_downstream(network, pipe, report.point) == (report.flow() == :backing_up)
  }
}

// Those of the spans where a blockage would cause this flow at the point.
pub spec fn left_by(network: Sewer, spans: [Span], point: Size, flow: Flow) -> [Span] {
  spans.filter(span => is_downstream(network, span.pipe, point) == (flow == :backing_up))
}

// What the crew would see at a point, if this pipe were the blocked one.
pub fn flow_at(network: Sewer, point: Size, blocked: Size) -> Flow {
  claim (result == :backing_up) == is_downstream(network, blocked, point)

  if network.drains_through(point, blocked) { :backing_up } else { :running_freely }
}

// The pipes that the ticks leave, from the outfall upward.
fn suspect_pipes(network: Sewer, reports: [Report]) -> List<Size> {
  claim every pipe: Size { result.has(pipe) == explains_ticks(network, pipe, reports) }
  claim every later in 0..result.size {
    every earlier in 0..later { result[earlier] < result[later] }
  }

  var found = List<Size>()
  for pipe in 1..network.size() {
    if reports.all(report => report.allows(network, pipe)) { found.push(pipe) }
  }

  found
}

// The metres that the jets have ruled out.
pub fn jetted(reports: [Report]) -> List<Span> {
  claim every place: Place {
    is_in(result, place) == reports.any(report => report.has_jetted(place))
  }

  claim every span: Span {
    result.has(span)
      == reports.any(report => report.finding is :met_nothing(jet) and jet.ruled_out.has(span))
  }

  var found = List<Span>()
  for report in reports {
    if report.finding is :met_nothing(jet) { found.extend(jet.ruled_out) }
  }

  found
}

// The metres that could hold the blockage, from the outfall upward.
pub fn suspects(network: Sewer, reports: [Report]) -> List<Span> {
  claim every place: Place { is_in(result, place) == explains(network, place, reports) }
  claim result.all(span => network.has_span(span)) and sewer.are_in_order(result)

  claim every span: Span {
    result.has(span)
      == (explains_ticks(network, span.pipe, reports)
        and network.rest_of(span.pipe, jetted(reports)).has(span))
  }

  (pipes, ruled_out) = (suspect_pipes(network, reports), jetted(reports))
  var found = List<Span>()
  for done, pipe in pipes {
    invariant every span: Span {
      found.has(span)
        == (pipes[..done].has(span.pipe) and network.rest_of(span.pipe, ruled_out).has(span))
    }

    invariant every place: Place {
      is_in(found, place)
        == (pipes[..done].has(place.pipe)
          and network.has_place(place)
          and not is_in(ruled_out, place))
    }

    // The pipes come in order, and so do the spans of each.
    invariant sewer.are_in_order(found)

    found.extend(network.rest_of(pipe, ruled_out))
  }

  found
}

pub proof fn a_metre_is_suspect_until_it_is_jetted(
  network: Sewer,
  reports: [Report],
  place: Place,
) {
  require network.has_place(place)
  claim is_in(suspects(network, reports), place)
    == (explains_ticks(network, place.pipe, reports)
      and not reports.any(report => report.has_jetted(place)))
}

pub proof fn ticks_alone_leave_whole_pipes(network: Sewer, reports: [Report]) {
  require not reports.any(report => report.is_jet())
  claim every span in suspects(network, reports) {
    span == network.whole(span.pipe) and explains_ticks(network, span.pipe, reports)
  }

  claim every pipe: Size {
    if explains_ticks(network, pipe, reports) {
      suspects(network, reports).has(network.whole(pipe))
    }
  }
}

pub proof fn suspects_are_below_every_backup(network: Sewer, reports: [Report]) {
  claim every span in suspects(network, reports) {
    every report in reports {
      if report.flow() == :backing_up { is_downstream(network, span.pipe, report.point) }
    }
  }
}

// The harm would be to send a crew away from the metre that's really blocked.
pub proof fn true_reports_never_clear_the_blockage(
  network: Sewer,
  blocked: Place,
  reports: [Report],
) {
  require network.has_place(blocked)
  require every report in reports {
    report.flow() == flow_at(network, report.point, blocked.pipe)
      or (report.is_jet() and not report.has_jetted(blocked))
  }

  claim is_in(suspects(network, reports), blocked)
}

pub proof fn a_new_report_adds_no_suspect(network: Sewer, reports: [Report], more: [Report]) {
  require every report in reports { more.has(report) }
  claim every place: Place {
    if is_in(suspects(network, more), place) { is_in(suspects(network, reports), place) }
  }
}

pub proof fn a_new_tick_filters_the_suspects(
  network: Sewer,
  reports: [Report],
  point: Size,
  flow: Flow,
  more: [Report],
) {
  require every report: Report {
    more.has(report) == (reports.has(report) or report == tick(point, flow))
  }

  require jetted(more) == jetted(reports)
  claim suspects(network, more) == left_by(network, suspects(network, reports), point, flow)

  prove every pipe: Size {
    explains_ticks(network, pipe, more)
      == (explains_ticks(network, pipe, reports)
        and is_downstream(network, pipe, point) == (flow == :backing_up))
  } by {
    prove more.has(tick(point, flow))
  }

  same_members_sorted(
    suspects(network, more),
    left_by(network, suspects(network, reports), point, flow),
    (a, b) => a.is_before(b),
  )
}

// If the ticks leave a pipe lower down than this one, then they leave the very next pipe too.
pub proof fn suspects_have_no_gap(
  network: Sewer,
  reports: [Report],
  backup: Report,
  lower: Size,
  upper: Size,
) {
  require reports.has(backup) and backup.flow() == :backing_up
  require explains_ticks(network, lower, reports)
    and explains_ticks(network, upper, reports)
    and lower < upper
  claim lower <= network.lower_end(upper)
    and explains_ticks(network, network.lower_end(upper), reports)

  next = network.lower_end(upper)
  sewer.lower_pipe_takes_it_too(network, backup.point, lower, upper, upper)
  prove is_downstream(network, lower, next) and is_downstream(network, next, upper)

  // A backup drains through `upper`, and so through the next pipe. A point that runs freely can't,
  // or it would drain through `lower` too.
  prove every report in reports {
    report.is_jet() or is_downstream(network, next, report.point) == (report.flow() == :backing_up)
  } by {
    if report.flow() == :backing_up {
      sewer.lower_pipe_takes_it_too(network, upper, next, upper, report.point)
    } else if is_downstream(network, next, report.point) {
      sewer.lower_pipe_takes_it_too(network, next, lower, next, report.point)
    }
  }
}
