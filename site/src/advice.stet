// Which cover of the shortlist to lift next.
import ./blockage { Report }
import ./reach { Stretch }
import ./sewer { Sewer }
import ./shortlist { Candidate }

// The metres of suspect pipe that would be left after looking under a cover.
pub data Outcomes { if_backing_up: Int, if_running_freely: Int }

pub fn Outcomes.at_worst(self) -> Int { max(@if_backing_up, @if_running_freely) }

pub fn outcomes(network: Sewer, suspects: [Size], point: Size) -> Outcomes {
  Outcomes {
    if_backing_up: network.total_length(
      suspects.filter(pipe => network.drains_through(point, pipe))
    ),
    if_running_freely: network.total_length(
      suspects.filter(pipe => not network.drains_through(point, pipe))
    ),
  }
}

pub type Advice =
  | jet(Candidate)  // The hose reaches every suspect pipe from here.
  | look(Candidate, Outcomes)  // No cover reaches them all, and this look rules out the most.
  | jet_part(Candidate, then: Candidate?)  // The hose reaches some, and from `then` the rest.

pub fn Advice.candidate(self) -> Candidate {
  match self {
    :jet(listed) | :look(listed, _) | :jet_part(listed, _) => listed
  }
}

pub fn advise(network: Sewer, reports: [Report], suspects: [Size], listed: [Candidate]) -> Advice? {
  spec total = network.total_length(suspects)
  claim (result is none) == listed.is_empty()
  claim if result is some(advice) { listed.has(advice.candidate()) }

  // The crew is never sent to lift a cover just for a look while one lift would do the job.
  claim if result is some(:look(_, _)) { listed.all(it => it.metres != total) }
  claim if result is some(:jet(chosen)) { chosen.metres == total }

  // A look always rules something out, and no other on the list is sure to rule out more.
  claim if result is some(:look(chosen, left)) {
    left == outcomes(network, suspects, chosen.cover.point)
      and left.at_worst() < total
      and listed.all(
        other => left.at_worst() <= outcomes(network, suspects, other.cover.point).at_worst()
      )
  }

  metres = network.total_length(suspects)
  reaching_all = listed.filter(it => it.metres == metres)
  easiest = copy reaching_all.min_by(it => trouble(reports, it))
  if easiest is some(it) and is_up(reports, it) { return :jet(it) }

  // Jetting twice from covers that are up beats lifting another.
  up = listed.filter(it => is_up(reports, it))
  if best_pair(network, reports, suspects, up) is some((first, second)) {
    return :jet_part(first, second)
  }

  if easiest is some(it) { return :jet(it) }

  best = try listed.min_by(it => outcomes(network, suspects, it.cover.point).at_worst())
  left = outcomes(network, suspects, best.cover.point)
  if left.at_worst() < metres { return :look(best, left) }

  if best_pair(network, reports, suspects, listed) is some((first, second)) {
    return :jet_part(first, second)
  }

  :jet_part(listed[0], none)
}

// A cover that has a report must have been lifted.
fn is_up(reports: [Report], listed: Candidate) -> Bool {
  reports.any(report => report.point == listed.cover.point)
}

// A cover that's up is the least trouble, and one that runs freely is the drier place to work.
fn trouble(reports: [Report], listed: Candidate) -> Int {
  match reports.first_where(report => report.point == listed.cover.point)?.flow {
    some(:running_freely) => 0
    some(:backing_up) => 1
    none => 2
  }
}

// Two covers that reach every suspect between them. As many as can be are up, and those go first.
fn best_pair(
  network: Sewer,
  reports: [Report],
  suspects: [Size],
  listed: [Candidate],
) -> (Candidate, Candidate)? {
  claim if result is some((first, second)) { listed.has(first) and listed.has(second) }

  var pairs = List<(Candidate, Candidate)>()
  for first in listed {
    for second in listed {
      if reach_all_between_them(network, suspects, first, second) { pairs.push((first, second)) }
    }
  }

  pairs.min_by(pair => (not is_up(reports, pair.0), not is_up(reports, pair.1)))
}

fn reach_all_between_them(
  network: Sewer,
  suspects: [Size],
  first: Candidate,
  second: Candidate,
) -> Bool {
  both = first.stretches + second.stretches
  suspects.all(pipe => {
    from_top = furthest(both, pipe, at_top: true)
    from_bottom = furthest(both, pipe, at_top: false)
    from_top + from_bottom >= network.length(pipe)
  })
}

// The furthest that any of the stretches gets into a pipe from one of its ends.
fn furthest(stretches: [Stretch], pipe: Size, at_top: Bool) -> Int {
  entering = stretches.filter(it => it.pipe == pipe and it.enters_at_top() == at_top)
  entering.map(it => it.metres).max() else 0
}
