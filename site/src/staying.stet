// Which covers stay on the shortlist whatever the filters say. They're the ones that are up, less
// any that are held back. A further report never adds a cover to the shortlist, so a cover is held
// back if its first report would have put it there against the filters.
import ./blockage { Report }
import ./reach { Hose }
import ./sewer { Sewer }
import ./shortlist { Cover, Filters, belongs, is_allowed, objections }

pub fn among(covers: [Cover], reports: [Report], held_back: [Cover]) -> List<Cover> {
  claim every cover: Cover {
    result.has(cover)
      == (covers.has(cover)
        and not held_back.has(cover)
        and any report in reports { report.point == cover.point })
  }

  covers.filter(cover => cover.is_up(reports) and not held_back.has(cover))
}

// The covers that are held back once reports have been added, changed or taken back.
pub fn held_after_reports(
  network: Sewer,
  covers: [Cover],
  hose: Hose,
  filters: Filters,
  held_back: [Cover],
  before: [Report],
  after: [Report],
) -> List<Cover> {
  require covers.all(cover => cover.point < network.size())
  claim every cover: Cover {
    result.has(cover)
      == (cover.is_up(after)
        and if cover.is_up(before) {
          held_back.has(cover)
        } else {
          covers.has(cover)
            and before.any(report => report.flow() == :backing_up)
            and not is_allowed(cover, filters)
            and belongs(network, cover, blockage.suspects(network, after), hose, Filters {}, [])
        })
  }

  still_held = held_back.filter(cover => cover.is_up(before) and cover.is_up(after))
  unwanted = covers.filter(
    cover => not objections(cover, filters).is_empty()
      and cover.is_up(after)
      and not cover.is_up(before)
  )

  // There's no shortlist to add to until something is backing up.
  if unwanted.is_empty() or not before.any(report => report.flow() == :backing_up) {
    return still_held
  }

  suspects = blockage.suspects(network, after)
  in_reach = shortlist.shortlist(network, unwanted, suspects, hose, Filters {}, [])
  still_held + in_reach.map(listed => listed.cover)
}

// Once the filters have allowed a cover, it's no longer held back.
pub fn held_after_filters(held_back: [Cover], filters: Filters) -> List<Cover> {
  claim every cover: Cover {
    result.has(cover) == (held_back.has(cover) and not is_allowed(cover, filters))
  }

  held_back.filter(cover => not objections(cover, filters).is_empty())
}
