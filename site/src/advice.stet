// Which cover of the shortlist to lift next.
import ./blockage { Flow, Report, left_by }
import ./reach { Hose, Stretch, hose_needed, reaches_all, takes_in }
import ./sewer { Sewer, Span, metres_in, total_length }
import ./shortlist { Candidate, Cover, Filters, is_measured }

// The metres of suspect pipe that would be left after looking under a cover.
pub data Outcomes { if_backing_up: Int, if_running_freely: Int }

pub fn Outcomes.after(self, flow: Flow) -> Int {
  if flow == :backing_up { @if_backing_up } else { @if_running_freely }
}

pub fn Outcomes.at_worst(self) -> Int {
  claim every flow: Flow { @after(flow) <= result }
  claim any flow: Flow { @after(flow) == result }

  max(@if_backing_up, @if_running_freely)
}

pub fn outcomes(network: Sewer, suspects: [Span], point: Size) -> Outcomes {
  claim result.if_backing_up == metres_in(left_by(network, suspects, point, :backing_up))
  claim result.if_running_freely == metres_in(left_by(network, suspects, point, :running_freely))
  claim result.if_backing_up + result.if_running_freely == metres_in(suspects)

  Outcomes {
    if_backing_up: total_length(suspects.filter(span => network.drains_through(point, span.pipe))),
    if_running_freely: total_length(
      suspects.filter(span => not network.drains_through(point, span.pipe))
    ),
  }
}

pub type Advice =
  | jet(Candidate)  // The hose reaches every suspect pipe from here.
  | look(Candidate, Outcomes)  // No cover reaches them all, and this look rules out the most.
  | jet_part(Candidate, then: Candidate?)  // The hose reaches some, and from `then` the rest.

pub fn Advice.candidate(self) -> Candidate {
  match self {
    :jet(listed) | :look(listed, _) | :jet_part(listed, _) => listed
  }
}

// Each metre of these spans is in one of the stretches.
pub spec fn leave_no_gap(spans: [Span], stretches: [Stretch]) -> Bool {
  every span in spans { has_no_gap(span, stretches) }
}

pub spec fn has_no_gap(span: Span, stretches: [Stretch]) -> Bool {
  every metre in span.from + 1..=span.to {
    any stretch in stretches { stretch.span == span and takes_in(stretch, metre) }
  }
}

// A cover that has a report is up already, so it takes no lift.
spec fn lifts(reports: [Report], listed: Candidate) -> Int {
  if every report in reports { report.point != listed.cover.point } { 1 } else { 0 }
}

// A look counts as two, since it may leave another cover to lift.
spec fn lifts_to_follow(reports: [Report], advice: Advice) -> Int {
  match advice {
    :jet(only) | :jet_part(only, none) => lifts(reports, only)
    :jet_part(first, some(second)) => lifts(reports, first) + lifts(reports, second)
    :look(_, _) => 2
  }
}

pub fn advise(network: Sewer, reports: [Report], suspects: [Span], listed: [Candidate]) -> Advice? {
  require suspects.all(span => network.has_span(span))

  spec total = total_length(suspects)
  claim terminates
  claim (result is none) == listed.is_empty()
  claim if result is some(advice) { listed.has(advice.candidate()) }

  // The harm would be a needless lift. No cover or pair that reaches it all takes fewer.
  claim if result is some(advice) {
    every first in listed {
      (first.metres != total or lifts_to_follow(reports, advice) <= lifts(reports, first))
        and every second in listed {
          if leave_no_gap(suspects, first.stretches + second.stretches) {
            lifts_to_follow(reports, advice) <= lifts(reports, first) + lifts(reports, second)
          }
        }
    }
  }

  // A look is only advised when no cover reaches it all, and a single jet when its cover does.
  claim if result is some(:look(_, _)) { listed.all(it => it.metres != total) }
  claim if result is some(:jet(chosen)) { chosen.metres == total }

  // A look always rules something out, and no other on the list is sure to rule out more.
  claim if result is some(:look(chosen, left)) {
    left == outcomes(network, suspects, chosen.cover.point)
      and left.at_worst() < total
      and listed.all(
        other => left.at_worst() <= outcomes(network, suspects, other.cover.point).at_worst()
      )
  }

  // A cover that's up wins a tie for a look.
  claim if result is some(:look(chosen, left)) {
    every other in listed {
      left.at_worst() < outcomes(network, suspects, other.cover.point).at_worst()
        or lifts(reports, chosen) <= lifts(reports, other)
    }
  }

  // A second cover is on the list too, and is only named if the first leaves something to reach.
  claim if result is some(:jet_part(first, _)) { first.metres != total }
  claim if result is some(:jet_part(first, some(second))) {
    listed.has(second) and leave_no_gap(suspects, first.stretches + second.stretches)
  }

  // The crew is only left with part of the job if no cover, pair or look would do better.
  claim if result is some(:jet_part(_, none)) {
    every first in listed {
      first.metres != total
        and outcomes(network, suspects, first.cover.point).at_worst() >= total
        and every second in listed {
          not leave_no_gap(suspects, first.stretches + second.stretches)
        }
    }
  }

  // That part is the most that any cover reaches, and none reaches as much with fewer lifts.
  claim if result is some(:jet_part(chosen, none)) {
    every other in listed {
      other.metres < chosen.metres
        or (other.metres == chosen.metres and lifts(reports, chosen) <= lifts(reports, other))
    }
  }

  metres = total_length(suspects)
  reaching_all = listed.filter(it => it.metres == metres)
  easiest = copy reaching_all.min_by(it => trouble(reports, it))
  if easiest is some(it) and it.cover.is_up(reports) { return :jet(it) }

  // Jetting twice from covers that are up beats lifting another.
  up = listed.filter(it => it.cover.is_up(reports))
  if find_pair(suspects, up, up) is some((first, second)) { return :jet_part(first, second) }

  if easiest is some(it) { return :jet(it) }

  // One lift that's sure to finish the job beats one for a look.
  if find_pair(suspects, up, listed) is some((first, second)) { return :jet_part(first, second) }

  best = try listed.min_by(
    it => (outcomes(network, suspects, it.cover.point).at_worst(), not it.cover.is_up(reports))
  )
  left = outcomes(network, suspects, best.cover.point)
  if left.at_worst() < metres { return :look(best, left) }

  if find_pair(suspects, listed, listed) is some((first, second)) {
    return :jet_part(first, second)
  }

  :jet_part(try listed.min_by(it => (-it.metres, trouble(reports, it))), none)
}

// A cover that's up is the least trouble, and one that runs freely is the drier place to work.
fn trouble(reports: [Report], listed: Candidate) -> Int {
  if reports.has(blockage.tick(listed.cover.point, :running_freely)) { return 0 }
  if listed.cover.is_up(reports) { 1 } else { 2 }
}

// A cover from each list, which reach every suspect between them.
fn find_pair(
  suspects: [Span],
  firsts: [Candidate],
  seconds: [Candidate],
) -> (Candidate, Candidate)? {
  claim if result is some((first, second)) {
    firsts.has(first)
      and seconds.has(second)
      and leave_no_gap(suspects, first.stretches + second.stretches)
  }

  claim if result is none {
    every first in firsts {
      every second in seconds {
        not leave_no_gap(suspects, first.stretches + second.stretches)
          and not leave_no_gap(suspects, second.stretches + first.stretches)
      }
    }
  }

  for first in firsts {
    for second in seconds {
      if reach_all_between_them(suspects, first, second) { return (first, second) }
    }
  }

  none
}

fn reach_all_between_them(suspects: [Span], first: Candidate, second: Candidate) -> Bool {
  claim result == leave_no_gap(suspects, first.stretches + second.stretches)

  both = first.stretches + second.stretches
  suspects.all(span => ends_meet(span, both))
}

fn ends_meet(span: Span, stretches: [Stretch]) -> Bool {
  claim result == has_no_gap(span, stretches)

  from_top = furthest(stretches, span, at_top: true)
  from_bottom = furthest(stretches, span, at_top: false)

  // If there's a gap, it begins just past the stretch that comes from the top.
  prove from_top + from_bottom >= span.length() or every stretch in stretches {
    not (stretch.span == span and takes_in(stretch, span.from + from_top + 1))
  }

  from_top + from_bottom >= span.length()
}

// The furthest that any of the stretches gets into a span from one of its ends.
fn furthest(stretches: [Stretch], span: Span, at_top: Bool) -> Int {
  entering = stretches.filter(it => it.span == span and it.enters_at_top() == at_top)
  entering.map(it => it.metres).max() else 0
}

// Here the crew looks under the advised cover, and `more` is the reports with what it saw.
pub proof fn a_look_leaves_what_is_promised(
  network: Sewer,
  reports: [Report],
  listed: [Candidate],
  point: Size,
  flow: Flow,
  more: [Report],
) {
  require every report: Report {
    more.has(report) == (reports.has(report) or report == blockage.tick(point, flow))
  }

  require blockage.jetted(more) == blockage.jetted(reports)

  spec seen = blockage.tick(point, flow)
  spec before = blockage.suspects(network, reports)
  spec after = blockage.suspects(network, more)
  spec advised = advise(network, reports, before, listed)

  // "Leaves 67 m" is the length of the suspects that are left.
  claim if advised is some(:look(it, left)) and it.cover.point == point {
    left.after(flow) == metres_in(after)
  }

  // The harm would be to lift a cover and learn nothing, or to be led into a conflict.
  claim if advised is some(:look(it, _)) and it.cover.point == point {
    not reports.has(seen) and 0 < after.size < before.size
  }

  blockage.a_new_tick_filters_the_suspects(network, reports, point, flow, more)

  // A report that's there already would leave every suspect.
  prove if reports.has(seen) { left_by(network, before, point, flow) == before }
}

// What the card says about jetting, in terms of the crew's own hose and the distances in the sewer.
pub proof fn jets_reach_what_is_promised(
  network: Sewer,
  covers: [Cover],
  reports: [Report],
  suspects: [Span],
  hose: Hose,
  filters: Filters,
  staying: [Cover],
) {
  require covers.all(cover => cover.point < network.size())
    and suspects.all(span => network.has_span(span))

  spec listed = shortlist.shortlist(network, covers, suspects, hose, filters, staying)
  spec advised = advise(network, reports, suspects, listed)

  // "38 m of hose reaches every suspect pipe from here."
  claim if advised is some(:jet(it)) {
    it.longest_run() <= hose and reaches_all(network, it.cover.point, suspects, it.longest_run())
  }

  // "No listed cover reaches it all yet."
  claim if advised is some(:look(_, _)) {
    every it in listed { not reaches_all(network, it.cover.point, suspects, hose) }
  }

  // "If that doesn't clear it, M3 reaches the rest."
  claim if advised is some(:jet_part(first, some(second))) {
    first.cover != second.cover
      and reach_it_together(network, suspects, hose, first.cover, second.cover)
  }

  claim if advised is some(:jet_part(_, none)) {
    every first in listed {
      every second in listed {
        not reach_it_together(network, suspects, hose, first.cover, second.cover)
      }
    }
  }

  prove every it in listed {
    (it.metres == metres_in(suspects)) == reaches_all(network, it.cover.point, suspects, hose)
      and it.longest_run() <= hose
      and if it.metres == metres_in(suspects) {
        reaches_all(network, it.cover.point, suspects, it.longest_run())
      }
  } by {
    shortlist.all_means_every_metre(network, suspects, hose, it)
  }

  prove every first in listed {
    every second in listed {
      leave_no_gap(suspects, first.stretches + second.stretches)
        == reach_it_together(network, suspects, hose, first.cover, second.cover)
    }
  } by {
    no_gap_means_every_metre(network, suspects, hose, first, second)
  }
}

// Each metre of these spans is within the hose's length of one cover or the other.
pub spec fn reach_it_together(
  network: Sewer,
  spans: [Span],
  hose: Hose,
  a: Cover,
  b: Cover,
) -> Bool {
  every span in spans {
    network.has_span(span) and every metre in span.from + 1..=span.to {
      hose_needed(network, a.point, span.pipe, metre) <= hose
        or hose_needed(network, b.point, span.pipe, metre) <= hose
    }
  }
}

proof fn no_gap_means_every_metre(
  network: Sewer,
  suspects: [Span],
  hose: Hose,
  first: Candidate,
  second: Candidate,
) {
  require is_measured(network, suspects, hose, first)
    and is_measured(network, suspects, hose, second)
  claim leave_no_gap(suspects, first.stretches + second.stretches)
    == reach_it_together(network, suspects, hose, first.cover, second.cover)
}
