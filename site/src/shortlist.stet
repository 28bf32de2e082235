// The covers that the crew is willing to lift or has up already, and from which the hose gets into
// a suspect pipe.
import ./blockage { Report }
import ./reach {
  Hose, Stretch, are_all_in_reach, can_be_laid, in_reach, longest_hose, reaches_all, to_nearer_end,
}
import ./sewer { Sewer, Span, metres_in, total_length }

// These are in order, from the safest place to work to the most dangerous.
pub table Traffic | label: Str {
  off_road        | "No traffic"
  quiet_road      | "Quiet road"
  main_road       | "Main road"
}

pub data Cover { point: Size, depth_cm: Int, traffic: Traffic, is_private: Bool }

// A cover that has a report must have been lifted.
pub fn Cover.is_up(self, reports: [Report]) -> Bool {
  reports.any(report => report.point == @point)
}

// What the crew will take on. With no `deepest_cm`, any depth will do.
pub data Filters {
  deepest_cm: Int? = none,
  busiest: Traffic = :main_road,
  allows_private: Bool = true,
}

pub type Objection = too_deep | too_busy | private_land

pub spec fn is_allowed(cover: Cover, filters: Filters) -> Bool {
  cover.depth_cm <= (filters.deepest_cm else cover.depth_cm)
    and Int(cover.traffic) <= Int(filters.busiest)
    and (filters.allows_private or not cover.is_private)
}

// The filters don't apply to the covers that are `staying`.
pub spec fn can_be_used(cover: Cover, filters: Filters, staying: [Cover]) -> Bool {
  is_allowed(cover, filters) or staying.has(cover)
}

pub fn objections(cover: Cover, filters: Filters) -> List<Objection> {
  claim result.is_empty() == is_allowed(cover, filters)

  var found = List<Objection>()
  if filters.deepest_cm is some(deepest) and cover.depth_cm > deepest { found.push(:too_deep) }
  if Int(cover.traffic) > Int(filters.busiest) { found.push(:too_busy) }
  if cover.is_private and not filters.allows_private { found.push(:private_land) }
  found
}

pub fn Cover.passes(self, filters: Filters) -> Bool {
  claim result == is_allowed(self, filters)

  objections(self, filters).is_empty()
}

// A cover, with the suspect pipe that the hose gets into from it, and how much that is in all.
pub data Candidate { cover: Cover, stretches: List<Stretch>, metres: Int }

// How far it is along the pipes to the nearest suspect.
pub fn Candidate.away(self) -> Int {
  claim every stretch in @stretches { result <= stretch.away }
  claim @stretches.is_empty() or @stretches.any(stretch => stretch.away == result)

  @stretches.map(stretch => stretch.away).min() else 0
}

// The most hose that's paid out in any one direction.
pub fn Candidate.longest_run(self) -> Int {
  claim never panics
  claim every stretch in @stretches { stretch.run() <= result }
  claim @stretches.is_empty() or @stretches.any(stretch => stretch.run() == result)

  @stretches.map(stretch => stretch.run()).max() else 0
}

pub spec fn belongs(
  network: Sewer,
  cover: Cover,
  suspects: [Span],
  hose: Hose,
  filters: Filters,
  staying: [Cover],
) -> Bool {
  can_be_used(cover, filters, staying)
    and any span in suspects { in_reach(network, cover.point, span, hose) > 0 }
}

// The candidate's stretches and metres are what this hose really reaches from its cover.
pub spec fn is_measured(network: Sewer, suspects: [Span], hose: Hose, listed: Candidate) -> Bool {
  not listed.stretches.is_empty()
    and are_all_in_reach(network, listed.cover.point, suspects, hose, listed.stretches)
    and listed.metres == suspects.sum(span => in_reach(network, listed.cover.point, span, hose))
}

// The covers that reach the most come first, and of those the easiest to work at.
pub fn shortlist(
  network: Sewer,
  covers: [Cover],
  suspects: [Span],
  hose: Hose,
  filters: Filters,
  staying: [Cover],
) -> List<Candidate> {
  require covers.all(cover => cover.point < network.size())
    and suspects.all(span => network.has_span(span))
  claim terminates
  claim every listed in result {
    covers.has(listed.cover) and belongs(network, listed.cover, suspects, hose, filters, staying)
  }

  claim every cover in covers {
    if belongs(network, cover, suspects, hose, filters, staying) {
      result.any(listed => listed.cover == cover)
    }
  }

  claim every listed in result {
    every stretch in listed.stretches {
      suspects.has(stretch.span) and can_be_laid(network, listed.cover.point, hose, stretch)
    }
  }

  claim every listed in result {
    listed.metres == suspects.sum(span => in_reach(network, listed.cover.point, span, hose))
  }

  claim every listed in result { is_measured(network, suspects, hose, listed) }

  // No cover is listed twice.
  claim result.size
    == covers.count(cover => belongs(network, cover, suspects, hose, filters, staying))
  claim every i in 1..result.size { result[i - 1].metres >= result[i].metres }

  var found = List<Candidate>()
  for cover in covers {
    stretches = reach.stretches(network, cover.point, suspects, hose)
    if not stretches.is_empty() and (cover.passes(filters) or staying.has(cover)) {
      found.push(Candidate { cover, stretches, metres: stretches.sum(stretch => stretch.metres) })
    }
  }

  found.sort_by(listed => (-listed.metres, listed.cover.effort()))
  found
}

// Of the covers that can be used, the one that needs the least hose to reach every suspect.
// That length is its `longest_run`. A cover that's up wins a tie.
pub fn with_least_hose(
  network: Sewer,
  covers: [Cover],
  reports: [Report],
  suspects: [Span],
  filters: Filters,
  staying: [Cover],
) -> Candidate? {
  require covers.all(cover => cover.point < network.size())
    and suspects.all(span => network.has_span(span))
  claim if result is some(best) {
    covers.has(best.cover)
      and can_be_used(best.cover, filters, staying)
      and best.longest_run() <= longest_hose
      and reaches_all(network, best.cover.point, suspects, best.longest_run())
  }

  // No shorter hose would do from any of them. If there's no answer, no hose at all would.
  spec too_short = if result is some(best) { best.longest_run() - 1 } else { longest_hose }
  claim suspects.is_empty() or every cover in covers {
    not (can_be_used(cover, filters, staying)
      and reaches_all(network, cover.point, suspects, too_short))
  }

  total = total_length(suspects)
  listed = shortlist(network, covers, suspects, longest_hose, filters, staying)
  prove every it in listed {
    (it.metres == total) == reaches_all(network, it.cover.point, suspects, longest_hose)
      and if it.metres == total {
        it.longest_run() <= longest_hose
          and reaches_all(network, it.cover.point, suspects, it.longest_run())
          and not reaches_all(network, it.cover.point, suspects, it.longest_run() - 1)
      }
  } by {
    all_means_every_metre(network, suspects, longest_hose, it)
  }

  prove every cover in covers {
    if not suspects.is_empty()
        and can_be_used(cover, filters, staying)
        and reaches_all(network, cover.point, suspects, longest_hose) {
      belongs(network, cover, suspects, longest_hose, filters, staying)
    }
  }

  listed
    .filter(it => it.metres == total)
    .min_by(it => (it.longest_run(), not it.cover.is_up(reports)))
}

// Traffic needs cones and private land needs a knock on the door, so they count before depth.
pub fn Cover.effort(self) -> (Bool, Bool, Int, Int) {
  (@traffic == :main_road, @is_private, Int(@traffic), @depth_cm)
}

// A new report can change which covers are staying. staying.stet proves that this adds none either.
pub proof fn a_new_report_adds_only_staying_covers(
  network: Sewer,
  covers: [Cover],
  reports: [Report],
  more: [Report],
  hose: Hose,
  filters: Filters,
  stayed: [Cover],
  stays: [Cover],
) {
  require covers.all(cover => cover.point < network.size())
  require every report in reports { more.has(report) }

  spec before =
    shortlist(network, covers, blockage.suspects(network, reports), hose, filters, stayed)
  spec after = shortlist(network, covers, blockage.suspects(network, more), hose, filters, stays)
  claim every listed in after {
    if can_be_used(listed.cover, filters, stayed) {
      before.any(earlier => earlier.cover == listed.cover)
    }
  }

  prove every listed in after {
    belongs(network, listed.cover, blockage.suspects(network, reports), hose, filters, stays)
  } by {
    reach.in_reach_by_the_metre(network, listed.cover.point, blockage.suspects(network, more), hose)
    reach.in_reach_by_the_metre(
      network,
      listed.cover.point,
      blockage.suspects(network, reports),
      hose,
    )
  }
}

// "Away" is the distance along the pipes to the nearest suspect, even one that's out of reach.
pub proof fn away_is_to_the_nearest_suspect(
  network: Sewer,
  suspects: [Span],
  hose: Hose,
  listed: Candidate,
) {
  require suspects.all(span => network.has_span(span))
  require is_measured(network, suspects, hose, listed)
  claim every span in suspects {
    listed.away() <= to_nearer_end(network, listed.cover.point, span)
  }

  claim any span in suspects {
    listed.away() == to_nearer_end(network, listed.cover.point, span)
  }
}

// A cover that's said to reach all of the suspects' metres gets through each one of them, and its
// longest run is just the hose that it takes.
pub proof fn all_means_every_metre(
  network: Sewer,
  suspects: [Span],
  hose: Hose,
  listed: Candidate,
) {
  require listed.cover.point < network.size() and suspects.all(span => network.has_span(span))
  require is_measured(network, suspects, hose, listed)

  spec cover = listed.cover.point
  spec total = metres_in(suspects)
  claim 0 < listed.metres <= total and listed.longest_run() <= hose
  claim (listed.metres == total) == reaches_all(network, cover, suspects, hose)
  claim if listed.metres == total {
    reaches_all(network, cover, suspects, listed.longest_run())
      and not reaches_all(network, cover, suspects, listed.longest_run() - 1)
  }

  reach.reaches_all_by_far_ends(network, cover, suspects, hose)
  reach.reaches_all_by_far_ends(network, cover, suspects, listed.longest_run())
  reach.reaches_all_by_far_ends(network, cover, suspects, listed.longest_run() - 1)
}
