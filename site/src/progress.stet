// Why a crew that follows the card, and records each miss, gets to a blockage that's in reach. The
// card has advice for as long as the reports are true, and each step of it rules out a metre for
// good. advice.stet proves that of a look.
import ./advice { advise }
import ./blockage { Report, explains }
import ./findings { verdict }
import ./jets
import ./reach { Hose, hose_needed }
import ./sewer { Place, Sewer, is_in }
import ./shortlist { Cover, Filters, can_be_used }

pub proof fn the_advice_lasts_while_the_blockage_is_in_reach(
  network: Sewer,
  covers: [Cover],
  reports: [Report],
  hose: Hose,
  filters: Filters,
  staying: [Cover],
  blocked: Place,
  near: Cover,
) {
  require covers.all(cover => cover.point < network.size())
  require explains(network, blocked, reports) and reports.any(it => it.flow() == :backing_up)
  require covers.has(near) and can_be_used(near, filters, staying)
  require hose_needed(network, near.point, blocked.pipe, blocked.metre) <= hose

  spec suspects = verdict(network, reports).suspects()
  spec listed = shortlist.shortlist(network, covers, suspects, hose, filters, staying)
  claim advise(network, reports, suspects, listed) is not none
}

pub proof fn an_advised_jet_that_misses_rules_out_a_metre(
  network: Sewer,
  covers: [Cover],
  reports: [Report],
  hose: Hose,
  filters: Filters,
  staying: [Cover],
) {
  require network.size() > 1 and covers.all(cover => cover.point < network.size())

  spec suspects = verdict(network, reports).suspects()
  spec listed = shortlist.shortlist(network, covers, suspects, hose, filters, staying)
  claim if advise(network, reports, suspects, listed) is some(step) {
    jets.missed(network, suspects, step.candidate().cover.point, hose) is some(miss)
      and any place: Place { is_in(suspects, place) and miss.has_jetted(place) }
  }

  if advise(network, reports, suspects, listed) is some(step) {
    reach.in_reach_by_the_metre(network, step.candidate().cover.point, suspects, hose)
  }
}
