// Where a single blockage could be, given what the crew has seen. A blockage backs up every point
// that drains through its pipe, and leaves every other point running freely.
import ./sewer { Sewer, Span, is_downstream }

pub type Flow = backing_up | running_freely
pub data Report { point: Size, flow: Flow }

// A blockage in this pipe would cause all that was reported.
pub spec fn explains(network: Sewer, pipe: Size, reports: [Report]) -> Bool {
  network.has_pipe(pipe) and every report in reports {
    is_downstream(network, pipe, report.point) == (report.flow == :backing_up)
  }
}

// Those of the spans where a blockage would cause what was seen.
pub spec fn left_by(network: Sewer, spans: [Span], seen: Report) -> [Span] {
  spans.filter(span => is_downstream(network, span.pipe, seen.point) == (seen.flow == :backing_up))
}

// What the crew would see at a point, if this pipe were the blocked one.
pub fn flow_at(network: Sewer, point: Size, blocked: Size) -> Flow {
  claim (result == :backing_up) == is_downstream(network, blocked, point)

  if network.drains_through(point, blocked) { :backing_up } else { :running_freely }
}

// The pipes that could hold the blockage, from the outfall upward.
pub fn suspect_pipes(network: Sewer, reports: [Report]) -> List<Size> {
  claim every pipe: Size { result.has(pipe) == explains(network, pipe, reports) }
  claim every later in 0..result.size {
    every earlier in 0..later { result[earlier] < result[later] }
  }

  var found = List<Size>()
  for pipe in 1..network.size() {
    if reports.all(report => flow_at(network, report.point, pipe) == report.flow) {
      found.push(pipe)
    }
  }

  found
}

// The metres that could hold the blockage, from the outfall upward.
pub fn suspects(network: Sewer, reports: [Report]) -> List<Span> {
  suspect_pipes(network, reports).map(pipe => network.whole(pipe))
}

pub proof fn suspects_are_below_every_backup(network: Sewer, reports: [Report]) {
  claim every span in suspects(network, reports) {
    every report in reports {
      if report.flow == :backing_up { is_downstream(network, span.pipe, report.point) }
    }
  }
}

// The harm would be to send a crew away from the pipe that's really blocked.
pub proof fn true_reports_never_clear_the_blockage(
  network: Sewer,
  blocked: Size,
  reports: [Report],
) {
  require network.has_pipe(blocked)
  require every report in reports { report.flow == flow_at(network, report.point, blocked) }
  claim suspects(network, reports).has(network.whole(blocked))
}

pub proof fn a_new_report_adds_no_suspect(network: Sewer, reports: [Report], more: [Report]) {
  require every report in reports { more.has(report) }
  claim every span in suspects(network, more) { suspects(network, reports).has(span) }
}

pub proof fn a_new_report_filters_the_suspects(
  network: Sewer,
  reports: [Report],
  seen: Report,
  more: [Report],
) {
  require every report: Report { more.has(report) == (reports.has(report) or report == seen) }
  claim suspects(network, more) == left_by(network, suspects(network, reports), seen)

  same_members_sorted(
    suspects(network, more),
    left_by(network, suspects(network, reports), seen),
    (a, b) => a.pipe < b.pipe,
  )
}

// If there's a suspect lower down than this one, then the very next pipe is a suspect too.
pub proof fn suspects_have_no_gap(
  network: Sewer,
  reports: [Report],
  backup: Report,
  lower: Size,
  upper: Size,
) {
  require reports.has(backup) and backup.flow == :backing_up
  require explains(network, lower, reports) and explains(network, upper, reports) and lower < upper
  claim lower <= network.lower_end(upper) and explains(network, network.lower_end(upper), reports)

  next = network.lower_end(upper)
  sewer.lower_pipe_takes_it_too(network, backup.point, lower, upper, upper)
  prove is_downstream(network, lower, next) and is_downstream(network, next, upper)

  // A backup drains through `upper`, and so through the next pipe. A point that runs freely can't,
  // or it would drain through `lower` too.
  prove every report in reports {
    is_downstream(network, next, report.point) == (report.flow == :backing_up)
  } by {
    if report.flow == :backing_up {
      sewer.lower_pipe_takes_it_too(network, upper, next, upper, report.point)
    } else if is_downstream(network, next, report.point) {
      sewer.lower_pipe_takes_it_too(network, next, lower, next, report.point)
    }
  }
}
