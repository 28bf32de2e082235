// Which reports are in conflict, when no single blockage explains them all.
import ./blockage { Report, explains, suspects }
import ./sewer { Sewer }

pub spec fn can_agree(network: Sewer, reports: [Report]) -> Bool {
  any pipe: Size { explains(network, pipe, reports) }
}

// A clash can't be explained, and nobody is named in it for nothing: it can be explained once any
// one of its reports is left out.
pub spec fn is_clash(network: Sewer, reports: [Report]) -> Bool {
  not can_agree(network, reports)
    and every report in reports { can_agree(network, without(reports, report)) }
}

fn without(reports: [Report], left_out: Report) -> List<Report> {
  claim every report: Report {
    result.has(report) == (reports.has(report) and report != left_out)
  }

  reports.filter(report => report != left_out)
}

pub fn agree(network: Sewer, reports: [Report]) -> Bool {
  claim result == can_agree(network, reports)

  not suspects(network, reports).is_empty()
}

// Leaves out each report that the conflict doesn't need. It tries the oldest first, so the clash
// that's left is among the newest reports, which the crew has freshest in mind.
fn find_clash(network: Sewer, reports: [Report]) -> List<Report> {
  proved require not can_agree(network, reports)
  claim is_clash(network, result)
  claim every report in result { reports.has(report) }

  var kept: List<Report> = reports
  for done, report in reports {
    // What is kept stays in conflict, and each report that has been tried is needed for that.
    invariant not can_agree(network, kept)
    invariant every other in kept { reports.has(other) }
    invariant every other in reports[..done] {
      if kept.has(other) { can_agree(network, without(kept, other)) }
    }

    rest = without(kept, report)
    if not agree(network, rest) { kept = rest }
  }

  kept
}

// Clashes that have no report in common. The reports that aren't in any of them agree.
pub fn clashes(network: Sewer, reports: [Report]) -> List<List<Report>> {
  require network.size() > 1
  claim result.is_empty() == can_agree(network, reports)
  claim every clash in result {
    is_clash(network, clash) and clash.all(report => reports.has(report))
  }

  claim can_agree(network, reports.filter(report => not result.any(clash => clash.has(report))))

  var found = List<List<Report>>(), rest: List<Report> = reports
  while not agree(network, rest) {
    invariant every report: Report {
      rest.has(report) == (reports.has(report) and not found.any(clash => clash.has(report)))
    }

    clash = find_clash(network, rest)
    rest.retain(report => not clash.has(report))
    found.push(clash)
  }

  found
}

// Whether this one report is all that stands between the others and an explanation.
pub fn settles_it(network: Sewer, reports: [Report], report: Report) -> Bool {
  claim result == can_agree(network, without(reports, report))

  agree(network, without(reports, report))
}

// The other reports that could take a place in a clash, as when the house next door backs up too.
pub fn stand_ins(network: Sewer, reports: [Report], clash: [Report]) -> List<Report> {
  reports.filter(other => {
    not clash.has(other)
      and clash.any(member => not agree(network, without(clash, member) + [other]))
  })
}
