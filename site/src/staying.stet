// Which covers stay on the shortlist whatever the filters say. They're the ones that are up, less
// any that are held back. A further report never adds a cover to the shortlist, so a cover is held
// back if its first report would have put it there against the filters.
import ./advice { advise }
import ./blockage { Report, has_a_backup }
import ./reach { Hose }
import ./sewer { Sewer, Span }
import ./shortlist { Cover, Filters, belongs, is_allowed }

pub fn among(covers: [Cover], reports: [Report], held_back: [Cover]) -> List<Cover> {
  claim every cover: Cover {
    result.has(cover)
      == (covers.has(cover)
        and not held_back.has(cover)
        and any report in reports { report.point == cover.point })
  }

  covers.filter(cover => cover.is_up(reports) and not held_back.has(cover))
}

// The covers that are held back once reports have been added, changed or taken back.
pub fn held_after_reports(
  network: Sewer,
  covers: [Cover],
  hose: Hose,
  filters: Filters,
  held_back: [Cover],
  before: [Report],
  after: [Report],
) -> List<Cover> {
  require covers.all(cover => cover.point < network.size())
  claim every cover: Cover {
    result.has(cover)
      == (cover.is_up(after)
        and if cover.is_up(before) {
          held_back.has(cover)
        } else {
          covers.has(cover)
            and before.any(report => report.flow() == :backing_up)
            and not is_allowed(cover, filters)
            and belongs(network, cover, blockage.suspects(network, after), hose, Filters {}, [])
        })
  }

  still_held = held_back.filter(cover => cover.is_up(before) and cover.is_up(after))
  unwanted = covers.filter(
    cover => not cover.passes(filters) and cover.is_up(after) and not cover.is_up(before)
  )

  // There's no shortlist to add to until something is backing up.
  if unwanted.is_empty() or not has_a_backup(before) { return still_held }

  suspects = blockage.suspects(network, after)
  in_reach = shortlist.shortlist(network, unwanted, suspects, hose, Filters {}, [])
  still_held + in_reach.map(listed => listed.cover)
}

// Once the filters have allowed a cover, it's no longer held back.
pub fn held_after_filters(held_back: [Cover], filters: Filters) -> List<Cover> {
  claim every cover: Cover {
    result.has(cover) == (held_back.has(cover) and not is_allowed(cover, filters))
  }

  held_back.filter(cover => not cover.passes(filters))
}

// The shortlist tightens with each new report, even one from a cover that's filtered out.
pub proof fn a_new_report_adds_no_cover(
  network: Sewer,
  covers: [Cover],
  hose: Hose,
  filters: Filters,
  held_back: [Cover],
  reports: [Report],
  more: [Report],
) {
  require covers.all(cover => cover.point < network.size())
  require reports.any(report => report.flow() == :backing_up)
  require every report in reports { more.has(report) }

  spec held_now = held_after_reports(network, covers, hose, filters, held_back, reports, more)
  spec (stayed, stays) = (among(covers, reports, held_back), among(covers, more, held_now))
  spec before =
    shortlist.shortlist(network, covers, blockage.suspects(network, reports), hose, filters, stayed)
  spec after =
    shortlist.shortlist(network, covers, blockage.suspects(network, more), hose, filters, stays)
  claim every listed in after { before.any(it => it.cover == listed.cover) }

  // Nor does it stop a cover from staying.
  claim every cover in stayed { stays.has(cover) }

  // A cover that has only just come up is allowed, or else it would have been held back.
  prove every listed in after { shortlist.can_be_used(listed.cover, filters, stayed) }
  shortlist.a_new_report_adds_only_staying_covers(
    network, covers, reports, more, hose, filters, stayed, stays,
  )
}

// The harm would be to send the crew away from a cover that it has already coned off.
pub proof fn a_filter_drops_no_cover_that_is_up(
  network: Sewer,
  covers: [Cover],
  reports: [Report],
  suspects: [Span],
  hose: Hose,
  held_back: [Cover],
  filters: Filters,
  changed: Filters,
) {
  require covers.all(cover => cover.point < network.size())
    and suspects.all(span => network.has_span(span))

  spec stayed = among(covers, reports, held_back)
  spec stays = among(covers, reports, held_after_filters(held_back, filters))
  spec after = shortlist.shortlist(network, covers, suspects, hose, changed, stays)
  claim every listed in shortlist.shortlist(network, covers, suspects, hose, filters, stayed) {
    if listed.cover.is_up(reports) { after.any(later => later.cover == listed.cover) }
  }
}

spec fn takes_no_unwanted_lift(cover: Cover, reports: [Report], filters: Filters) -> Bool {
  is_allowed(cover, filters) or any report in reports { report.point == cover.point }
}

// The harm would be to send the crew to lift a cover in traffic that it has ruled out.
pub proof fn no_cover_is_lifted_against_the_filters(
  network: Sewer,
  covers: [Cover],
  reports: [Report],
  suspects: [Span],
  hose: Hose,
  filters: Filters,
  held_back: [Cover],
) {
  require covers.all(cover => cover.point < network.size())
    and suspects.all(span => network.has_span(span))

  spec stays = among(covers, reports, held_back)
  spec listed = shortlist.shortlist(network, covers, suspects, hose, filters, stays)
  spec advised = advise(network, reports, suspects, listed)
  claim every it in listed { takes_no_unwanted_lift(it.cover, reports, filters) }
  claim if advised is some(step) {
    takes_no_unwanted_lift(step.candidate().cover, reports, filters)
  }

  claim if advised is some(:jet_part(_, some(second))) {
    takes_no_unwanted_lift(second.cover, reports, filters)
  }

  claim if shortlist.with_least_hose(network, covers, reports, suspects, filters, stays)
      is some(hint) {
    takes_no_unwanted_lift(hint.cover, reports, filters)
  }
}

pub proof fn staying_makes_no_difference_without_filters(
  network: Sewer,
  cover: Cover,
  suspects: [Span],
  hose: Hose,
  stays: [Cover],
) {
  claim is_allowed(cover, Filters {})
  claim belongs(network, cover, suspects, hose, Filters {}, stays)
    == belongs(network, cover, suspects, hose, Filters {}, [])
}
