// Runs the rules on the village with generated jobs, without a page.
import random
import ./advice
import ./blockage { Flow, Report }
import ./conflict
import ./findings
import ./logbook { Logbook }
import ./model { Job, Metre, Seen }
import ./profile
import ./reach { Hose }
import ./sewer { Span }
import ./shortlist { Cover, Filters, Traffic }
import ./staying
import ./town { network }
import ./ticks

fn reports_from(ticked: [(u8, Flow)]) -> List<Report> {
  var made = Map<Text, Flow>()
  for (number, flow) in ticked[..min(ticked.size, 12)] {
    made[town.name(Size(number) % network.size())] = flow
  }

  ticks.reports(made)
}

test "any job gets the model's answers, with no panic" (
  ticked: [(u8, Flow)],
  hose: Hose,
  filters: Filters,
) {
  set_time_limit(120s)
  reports = reports_from(ticked)
  job = Job {
    seen: reports.map(it => Seen { point: it.point, is_backing_up: it.flow() == :backing_up }),
    hose,
    deepest_cm: filters.deepest_cm,
    busiest: Int(filters.busiest),
    allows_private: filters.allows_private,
  }

  expect_to_match(reports, job, filters, [])
}

fn metres_of(spans: [Span]) -> List<Metre> {
  spans
    .sorted_by(span => (span.pipe, span.from))
    .flat_map(span => List.filled_by(span.length(), i => Metre {
      pipe: span.pipe,
      number: span.from + i + 1,
    }))
}

fn expect_to_match(reports: [Report], job: Job, filters: Filters, held_back: [Cover]) {
  suspects = findings.verdict(network, reports).suspects()
  kept = staying.among(town.covers, reports, held_back)
  listed = shortlist.shortlist(network, town.covers, suspects, job.hose, filters, kept)
  expect metres_of(suspects) == job.suspects()
  expect network.runs(suspects).size == model.count_runs(job.suspects())
  expect listed.all(it => it.metres == job.reach(it.cover.point))
  expect listed.map(it => it.cover.point).sorted() == job.shortlist()
  for it in listed {
    expect reach.is_one_pass(network, it.stretches)
      != job.takes_two_passes(it.cover.point, job.hose)
  }

  expect (advice.advise(network, reports, suspects, listed) is none) == listed.is_empty()
  expect conflict.all_in_conflict(network, reports).map(it => it.point)
    == job.in_conflict().map(it => it.point)

  if reports.first_where(it => it.flow() == :backing_up) is some(backup) {
    way = profile.stops(network, backup.point)
    for it in listed {
      expect profile.reached(network, way, it.stretches).sum(((from, to)) => to - from) == it.metres
    }
  }
}

// The ticks mostly tell the truth about one pipe, so that there are suspects to jet.
test "a job with jets gets the model's answers after every change" (seed: u16) {
  set_time_limit(120s)
  var dice = random.new(seed), book = Logbook { ticks: Map() }, job = Job {}
  caller = model.properties[dice.below(model.properties.size)]
  blocked = model.way_out(caller)[dice.below(model.way_out(caller).size)]
  for _ in 0..9 {
    in_reach = job.shortlist()
    match dice.below(10) {
      0 if not job.seen.is_empty() => {
        turn = dice.below(job.seen.size)
        book.take_back(book.reports()[turn])
        _ = job.seen.remove(turn)
      }
      1..=6 if not in_reach.is_empty() => {
        (cover, length) = (in_reach[dice.below(in_reach.size)], min(1 + dice.below(60), 40))
        _ = book.record_jet(findings.verdict(network, book.reports()).suspects(), cover, length)
        job.miss(cover, length)
      }
      else => {
        point = if job.has_backup() { model.covers[dice.below(model.covers.size)] } else { caller }
        is_backing_up = model.way_out(point).has(blocked) or dice.below(8) == 0
        book.set_tick(point, if is_backing_up { :backing_up } else { :running_freely })
        job.take_back(point)
        job.press(Seen { point, is_backing_up })
      }
    }

    expect_to_match(book.reports(), job, Filters {}, [])
  }
}

// The crew goes to any cover in reach, whether or not the filters allow it.
test "a job whose filters change between its reports gets the model's answers" (seed: u16) {
  set_time_limit(120s)
  var dice = random.new(seed), book = Logbook { ticks: Map() }, job = Job {}, filters = Filters {}
  caller = model.properties[dice.below(model.properties.size)]
  blocked = model.way_out(caller)[dice.below(model.way_out(caller).size)]
  for _ in 0..12 {
    before = copy book
    cover = dice.choice(model.covers.filter(it => job.reach(it) > 0))
      else model.covers[dice.below(model.covers.size)]
    match dice.below(10) {
      0..=2 => {
        book.release_allowed_covers(filters)
        listed_and_up = job.shortlist().filter(it => job.is_up(it))
        job.busiest = dice.below(3)
        job.deepest_cm = [none, some(300), some(150)][dice.below(3)]
        job.allows_private = dice.below(2) == 0
        job.note_filters()
        expect listed_and_up.all(it => job.shortlist().has(it))
        filters = Filters {
          deepest_cm: job.deepest_cm,
          busiest: Traffic.all[job.busiest],
          allows_private: job.allows_private,
        }

        expect_to_match(book.reports(), job, filters, book.held_back())
        continue
      }
      3 if not job.seen.is_empty() => {
        turn = dice.below(job.seen.size)
        book.take_back(book.reports()[turn])
        _ = job.seen.remove(turn)
      }
      4..=5 => {
        length = min(1 + dice.below(50), 40)
        _ = book.record_jet(findings.verdict(network, book.reports()).suspects(), cover, length)
        job.miss(cover, length)
      }
      else => {
        point = if job.has_backup() or dice.below(4) == 0 { cover } else { caller }
        is_backing_up = model.way_out(point).has(blocked)
        book.set_tick(point, if is_backing_up { :backing_up } else { :running_freely })
        job.add(Seen { point, is_backing_up })
      }
    }

    book.update_held_back(before, job.hose, filters)
    expect_to_match(book.reports(), job, filters, book.held_back())
  }
}
