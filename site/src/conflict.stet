// Which reports are in conflict, when no single blockage explains them all.
import ./blockage { Flow, Report, explains, fits, suspects }
import ./sewer { Place, Sewer, Span, is_downstream, is_in }

pub spec fn can_agree(network: Sewer, reports: [Report]) -> Bool {
  any place: Place { explains(network, place, reports) }
}

// A clash can't be explained, and nobody is named in it for nothing: it can be explained once any
// one of its reports is left out.
pub spec fn is_clash(network: Sewer, reports: [Report]) -> Bool {
  not can_agree(network, reports)
    and every report in reports { can_agree(network, without(reports, report)) }
}

// What the page says of a clash of ticks: one or two points are backing up, and one other runs
// freely through every pipe that's downstream of them all.
pub spec fn has_the_usual_shape(network: Sewer, clash: [Report]) -> Bool {
  backups = clash.filter(report => report.flow() == :backing_up)
  free = clash.filter(report => report.flow() == :running_freely)
  1 <= backups.size <= 2 and free.size == 1 and every pipe: Size {
    if backups.all(backup => is_downstream(network, pipe, backup.point)) {
      is_downstream(network, pipe, free[0].point)
    }
  }
}

// The backups agree among themselves, and so do the points that run freely.
pub spec fn each_kind_agrees(network: Sewer, reports: [Report]) -> Bool {
  can_agree(network, reports.filter(report => report.flow() == :backing_up))
    and can_agree(network, reports.filter(report => report.flow() == :running_freely))
}

pub spec fn has_no_repeats(reports: [Report]) -> Bool { reports.all_distinct(report => report) }

pub fn has_a_jet(reports: [Report]) -> Bool { reports.any(report => report.is_jet()) }

fn without(reports: [Report], left_out: Report) -> List<Report> {
  claim every report: Report {
    result.has(report) == (reports.has(report) and report != left_out)
  }

  reports.filter(report => report != left_out)
}

pub fn agree(network: Sewer, reports: [Report]) -> Bool {
  claim result == can_agree(network, reports)

  found = suspects(network, reports)
  prove every span in found { explains(network, span.lowest(), reports) }

  not found.is_empty()
}

// Leaves out each report that the conflict doesn't need. It tries the oldest first, so the clash
// that's left is among the newest reports, which the crew has freshest in mind.
fn find_clash(network: Sewer, reports: [Report]) -> List<Report> {
  proved require not can_agree(network, reports)
  claim is_clash(network, result)
  claim every report in result { reports.has(report) }
  claim if has_no_repeats(reports) { has_no_repeats(result) }

  var kept: List<Report> = reports
  for done, report in reports {
    // What is kept stays in conflict, and each report that has been tried is needed for that.
    invariant not can_agree(network, kept)
    invariant every other in kept { reports.has(other) }
    invariant every other in reports[..done] {
      if kept.has(other) { can_agree(network, without(kept, other)) }
    }

    rest = without(kept, report)
    if not agree(network, rest) { kept = rest }
  }

  kept
}

// Clashes that have no report in common. The reports that aren't in any of them agree.
pub fn clashes(network: Sewer, reports: [Report]) -> List<List<Report>> {
  require network.size() > 1
  claim result.is_empty() == can_agree(network, reports)
  claim every clash in result {
    is_clash(network, clash) and clash.all(report => reports.has(report))
  }

  claim if has_no_repeats(reports) and each_kind_agrees(network, reports) {
    every clash in result { has_a_jet(clash) or has_the_usual_shape(network, clash) }
  }

  claim every later in 0..result.size {
    every earlier in 0..later { result[later].all(report => not result[earlier].has(report)) }
  }

  claim can_agree(network, reports.filter(report => not result.any(clash => clash.has(report))))

  var found = List<List<Report>>(), rest: List<Report> = reports
  while not agree(network, rest) {
    decreases rest.size
    invariant every report: Report {
      rest.has(report) == (reports.has(report) and not found.any(clash => clash.has(report)))
    }

    invariant if has_no_repeats(reports) { has_no_repeats(rest) }

    clash = find_clash(network, rest)
    prove if has_no_repeats(reports)
        and each_kind_agrees(network, reports)
        and not has_a_jet(clash) {
      has_the_usual_shape(network, clash)
    } by {
      a_clash_has_the_usual_shape(network, reports, clash)
    }

    // A clash is never empty, so fewer reports are left each time.
    prove rest.any(report => clash.has(report)) by {
      prove not explains(network, Place { pipe: 1, metre: 1 }, clash)
    }

    rest.retain(report => not clash.has(report))
    found.push(clash)
  }

  found
}

// Whether this one report is all that stands between the others and an explanation.
pub fn settles_it(network: Sewer, reports: [Report], report: Report) -> Bool {
  claim result == can_agree(network, without(reports, report))

  agree(network, without(reports, report))
}

// In the place of a like report, this one would keep the clash from being explained.
pub spec fn can_stand_in(network: Sewer, clash: [Report], other: Report) -> Bool {
  any member in clash {
    member.flow() == other.flow() and every place: Place {
      not (explains(network, place, without(clash, member)) and explains(network, place, [other]))
    }
  }
}

// The reports in no clash that could take a place in this one, as when the house next door backs up
// too.
pub fn stand_ins(
  network: Sewer,
  reports: [Report],
  found: [List<Report>],
  clash: [Report],
) -> List<Report> {
  claim every other: Report {
    result.has(other)
      == (reports.has(other)
        and not found.any(named => named.has(other))
        and can_stand_in(network, clash, other))
  }

  // The harm would be to cast doubt on a report that fits in with the clash's other reports.
  claim if is_clash(network, clash) {
    every other in result {
      any member in clash {
        can_agree(network, without(clash, member)) and every place: Place {
          if explains(network, place, without(clash, member)) { not fits(network, place, other) }
        }
      }
    }
  }

  reports.filter(
    other => not found.any(named => named.has(other)) and stands_in(network, clash, other)
  )
}

fn stands_in(network: Sewer, clash: [Report], other: Report) -> Bool {
  claim result == can_stand_in(network, clash, other)

  clash.any(
    member => member.flow() == other.flow()
      and not agree(network, without(clash, member) + [copy other])
  )
}

// The reports that a blockage here would cause.
fn caused_by(network: Sewer, place: Place, reports: [Report]) -> List<Report> {
  claim every report: Report {
    result.has(report) == (reports.has(report) and fits(network, place, report))
  }

  reports.filter(report => report.allows(network, place.pipe) and not report.has_jetted(place))
}

// Some blockage explains a group of the reports, but none explains them along with this one.
pub spec fn spoils_others(network: Sewer, reports: [Report], report: Report) -> Bool {
  any place: Place {
    network.has_place(place) and spoils(network, caused_by(network, place, reports), report)
  }
}

spec fn spoils(network: Sewer, group: [Report], report: Report) -> Bool {
  every place: Place {
    not (explains(network, place, group) and fits(network, place, report))
  }
}

// Every report that's in conflict. Clashes can overlap, so this may be more than `clashes` has.
pub fn all_in_conflict(network: Sewer, reports: [Report]) -> List<Report> {
  claim every report: Report {
    result.has(report) == (reports.has(report) and spoils_others(network, reports, report))
  }

  places = places_to_try(network, reports)
  prove every place: Place {
    if network.has_place(place) {
      any tried in places { causes_as_many(network, reports, tried, place) }
    }
  } by {
    a_tried_place_causes_as_many(network, reports, place)
  }

  groups = places.map(place => suspects(network, caused_by(network, place, reports)))
  prove every report in reports {
    every i in 0..places.size {
      groups[i].all(span => rules_out(network, report, span))
        == spoils(network, caused_by(network, places[i], reports), report)
    }
  }

  prove every report in reports {
    every place: Place {
      every tried in places {
        if causes_as_many(network, reports, tried, place)
            and spoils(network, caused_by(network, place, reports), report) {
          spoils(network, caused_by(network, tried, reports), report)
        }
      }
    }
  }

  prove every report in reports {
    spoils_others(network, reports, report) == any i in 0..places.size {
      spoils(network, caused_by(network, places[i], reports), report)
    }
  }

  reports.filter(report => groups.any(spans => spans.all(span => rules_out(network, report, span))))
}

// The top of each pipe, and the metre below each jetted span. A blockage anywhere else causes no
// more of the reports than one in the metre above it.
fn places_to_try(network: Sewer, reports: [Report]) -> List<Place> {
  claim every place: Place {
    result.has(place)
      == (network.has_place(place)
        and (place.metre == 1
          or blockage.jetted(reports)
            .any(span => span.pipe == place.pipe and span.to + 1 == place.metre)))
  }

  tops = List.filled_by(network.size(), pipe => Place { pipe, metre: 1 })
  below_jets = blockage.jetted(reports).map(span => Place { pipe: span.pipe, metre: span.to + 1 })
  (tops + below_jets).filter(place => network.has_place(place))
}

spec fn causes_as_many(network: Sewer, reports: [Report], place: Place, other: Place) -> Bool {
  every report in reports {
    fits(network, place, report) or not fits(network, other, report)
  }
}

proof fn a_tried_place_causes_as_many(network: Sewer, reports: [Report], place: Place) {
  require network.has_place(place)
  decreases place.metre
  claim any tried in places_to_try(network, reports) {
    causes_as_many(network, reports, tried, place)
  }

  if not places_to_try(network, reports).has(place) {
    above = Place { ..place, metre: place.metre - 1 }
    prove every report in reports {
      if report.finding is :met_nothing(jet) {
        every span in jet.ruled_out {
          blockage.jetted(reports).has(span) and (span.has(place) or not span.has(above))
        }
      }
    }

    a_tried_place_causes_as_many(network, reports, above)
  }
}

fn rules_out(network: Sewer, report: Report, span: Span) -> Bool {
  claim result == every place: Place { not (span.has(place) and fits(network, place, report)) }

  if not report.allows(network, span.pipe) { return true }
  for metre in span.from + 1..=span.to {
    if not report.has_jetted(Place { pipe: span.pipe, metre }) { return false }
  }

  true
}

// The harm would be to let the crew trust a report that's in a clash, whichever clash that is.
pub proof fn every_clash_is_named(network: Sewer, reports: [Report], clash: [Report]) {
  require is_clash(network, clash) and clash.all(report => reports.has(report))
  claim every member in clash { all_in_conflict(network, reports).has(member) }
}

proof fn a_clash_has_the_usual_shape(network: Sewer, reports: [Report], clash: [Report]) {
  require is_clash(network, clash) and has_no_repeats(clash) and not has_a_jet(clash)
  require each_kind_agrees(network, reports) and clash.all(report => reports.has(report))
  claim has_the_usual_shape(network, clash)

  backups = clash.filter(report => report.flow() == :backing_up)
  free = clash.filter(report => report.flow() == :running_freely)

  // A clash of just one kind would be explained by the pipe that explains all of that kind.
  prove every flow: Flow {
    every place: Place {
      if explains(network, place, reports.filter(report => report.flow() == flow))
          and clash.all(report => report.flow() == flow) {
        explains(network, place, clash)
      }
    }
  }

  prove any report in clash { report.flow() != :running_freely }
  prove any report in clash { report.flow() != :backing_up }
  prove has_no_repeats(backups) and has_no_repeats(free)
  if backups.size > 2 {
    one_of_two_is_spare(network, clash, backups[0], backups[1], backups[2])
  }

  if free.size > 1 {
    one_of_two_is_spare(network, clash, backups[0], free[0], free[1])
  }

  prove every pipe: Size { not explains(network, Place { pipe, metre: 1 }, clash) }
}

// A backup puts the blockage along one line of pipes. Two like reports cut that line from the same
// end, so one of them adds nothing to the other.
proof fn one_of_two_is_spare(
  network: Sewer,
  clash: [Report],
  backup: Report,
  a: Report,
  b: Report,
) {
  require clash.has(backup) and clash.has(a) and clash.has(b) and backup.flow() == :backing_up
  require not a.is_jet() and a.flow() == b.flow() and a != b and a != backup and b != backup
  claim not is_clash(network, clash)

  prove every p: Size {
    every q: Size {
      if p <= q
          and is_downstream(network, p, backup.point)
          and is_downstream(network, q, backup.point) {
        (not is_downstream(network, q, a.point) or is_downstream(network, p, a.point))
          and (not is_downstream(network, q, b.point) or is_downstream(network, p, b.point))
      }
    }
  } by {
    if is_downstream(network, q, a.point) {
      sewer.lower_pipe_takes_it_too(network, backup.point, p, q, a.point)
    }

    // The same goes for the other report.
    if is_downstream(network, q, b.point) {
      sewer.lower_pipe_takes_it_too(network, backup.point, p, q, b.point)
    }
  }
}
