// Runs the rules on the village with generated jobs, without a page.
import ./advice
import ./blockage { Flow, Report }
import ./conflict
import ./findings
import ./model { Job, Seen }
import ./profile
import ./reach { Hose }
import ./shortlist { Filters }
import ./town { network }
import ./ticks

fn reports_from(ticked: [(u8, Flow)]) -> List<Report> {
  var made = Map<Text, Flow>()
  for (number, flow) in ticked[..min(ticked.size, 12)] {
    made[town.name(Size(number) % network.size())] = flow
  }

  ticks.reports(made)
}

test "any job gets the model's answers, with no panic" (
  ticked: [(u8, Flow)],
  hose: Hose,
  filters: Filters,
) {
  set_time_limit(120s)
  reports = reports_from(ticked)
  job = Job {
    seen: reports.map(it => Seen { point: it.point, is_backing_up: it.flow() == :backing_up }),
    hose,
    deepest_cm: filters.deepest_cm,
    busiest: Int(filters.busiest),
    allows_private: filters.allows_private,
  }

  suspects = findings.verdict(network, reports).suspects()
  listed = shortlist.shortlist(network, town.covers, suspects, hose, filters)
  expect suspects == job.suspects().map(pipe => network.whole(pipe))
  expect listed.map(it => it.cover.point).sorted() == job.shortlist()
  expect (advice.advise(network, reports, suspects, listed) is none) == listed.is_empty()
  expect conflict.all_in_conflict(network, reports).map(it => it.point)
    == job.in_conflict().map(it => it.point)

  if reports.first_where(it => it.flow() == :backing_up) is some(backup) {
    way = profile.stops(network, backup.point)
    for it in listed {
      expect profile.reached(network, way, it.stretches).sum(((from, to)) => to - from) == it.metres
    }
  }
}
