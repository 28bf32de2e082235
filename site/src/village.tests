// Runs the rules on the village with generated jobs, without a page.
import random
import ./advice
import ./blockage { Flow, Report }
import ./conflict
import ./dice { one_of }
import ./findings
import ./logbook { Logbook }
import ./model { Job, Metre, Seen }
import ./profile
import ./reach { Hose }
import ./sewer { Span }
import ./shortlist { Cover, Filters, Traffic }
import ./staying
import ./town { network }
import ./ticks

fn reports_from(ticked: [(u8, Flow)]) -> List<Report> {
  var made = Map<Text, Flow>()
  for (number, flow) in ticked[..min(ticked.size, 12)] {
    made[town.name(Size(number) % network.size())] = flow
  }

  ticks.reports(made)
}

test "any job gets the model's answers, with no panic" (
  ticked: [(u8, Flow)],
  hose: Hose,
  filters: Filters,
) {
  set_time_limit(120s)
  reports = reports_from(ticked)
  job = Job {
    seen: reports.map(it => Seen { point: it.point, is_backing_up: it.flow() == :backing_up }),
    hose,
    deepest_cm: filters.deepest_cm,
    busiest: Int(filters.busiest),
    allows_private: filters.allows_private,
  }

  expect_to_match(reports, job, filters, [])
}

fn metres_of(spans: [Span]) -> List<Metre> {
  spans
    .sorted_by(span => (span.pipe, span.from))
    .flat_map(span => List.filled_by(span.length(), i => Metre {
      pipe: span.pipe,
      number: span.from + i + 1,
    }))
}

fn expect_to_match(reports: [Report], job: Job, filters: Filters, held_back: [Cover]) {
  suspects = findings.verdict(network, reports).suspects()
  kept = staying.among(town.covers, reports, held_back)
  listed = shortlist.shortlist(network, town.covers, suspects, job.hose, filters, kept)
  expect metres_of(suspects) == job.suspects()
  expect network.runs(suspects).size == model.count_runs(job.suspects())
  expect listed.all(it => it.metres == job.reach(it.cover.point))
  expect listed.map(it => it.cover.point).sorted() == job.shortlist()
  for it in listed {
    expect reach.is_one_pass(network, it.stretches)
      != job.takes_two_passes(it.cover.point, job.hose)
  }

  expect (advice.advise(network, reports, suspects, listed) is none) == listed.is_empty()
  expect conflict.all_in_conflict(network, reports).map(it => it.point)
    == job.in_conflict().map(it => it.point)

  if reports.first_where(it => it.flow() == :backing_up) is some(backup) {
    way = profile.stops(network, backup.point)
    for it in listed {
      expect profile.reached(network, way, it.stretches).sum(((from, to)) => to - from) == it.metres
    }
  }
}

// One call-out, as the rules and the model each have it. Every move is made in both. The ticks
// mostly tell the truth about `blocked`, so that there are suspects to jet.
type CallOut {
  dice: random.Rng,
  caller: Size,
  blocked: Size,
  book: Logbook = Logbook { ticks: Map() },
  filters: Filters = Filters {},
  job: Job = Job {},
}

fn CallOut.new(seed: u16) -> CallOut {
  var dice = random.new(seed)
  caller = one_of(edit dice, model.properties)
  blocked = one_of(edit dice, model.way_out(caller))
  CallOut { dice, caller, blocked }
}

fn CallOut.is_flooded(self, point: Size) -> Bool { model.way_out(point).has(@blocked) }

fn CallOut.change_reports(edit self, make_change: fn(edit Logbook)) {
  before = copy @book
  make_change(edit @book)
  @book.update_held_back(before, @job.hose, @filters)
}

fn CallOut.tick(edit self, point: Size, is_backing_up: Bool) {
  flow = if is_backing_up { Flow.backing_up } else { :running_freely }
  @change_reports(book => book.set_tick(point, flow))
  @job.add(Seen { point, is_backing_up })
}

// A length that's drawn as longer than the hose is the whole hose.
fn CallOut.jet(edit self, cover: Size, longest_drawn: Int) {
  length = min(1 + @dice.below(longest_drawn), @job.hose)
  shown = findings.verdict(network, @book.reports()).suspects()
  @change_reports(book => _ = book.record_jet(shown, cover, length))
  @job.miss(cover, length)
}

fn CallOut.take_one_back(edit self) {
  turn = @dice.below(@job.seen.size)
  @change_reports(book => book.take_back(book.reports()[turn]))
  _ = @job.seen.remove(turn)
}

fn CallOut.change_the_filters(edit self) {
  listed_and_up = @job.shortlist().filter(it => @job.is_up(it))
  @job.busiest = @dice.below(3)
  @job.deepest_cm = one_of(edit @dice, [none, some(300), some(150)])
  @job.allows_private = @dice.below(2) == 0
  @job.note_filters()
  expect listed_and_up.all(it => @job.shortlist().has(it))

  @book.release_allowed_covers(@filters)
  @filters = Filters {
    deepest_cm: @job.deepest_cm,
    busiest: Traffic.all[@job.busiest],
    allows_private: @job.allows_private,
  }
}

fn CallOut.check(self) {
  expect_to_match(@book.reports(), @job, @filters, @book.held_back())
}

// Most moves are jets, and now and then a tick is false.
fn CallOut.move_with_no_filters(edit self) {
  in_reach = @job.shortlist()
  match @dice.below(10) {
    0 if not @job.seen.is_empty() => @take_one_back()
    1..=6 if not in_reach.is_empty() => @jet(one_of(edit @dice, in_reach), 60)
    else => {
      point = if @job.has_backup() { one_of(edit @dice, model.covers) } else { @caller }
      @tick(point, @is_flooded(point) or @dice.below(8) == 0)
    }
  }
}

test "a job with jets gets the model's answers after every change" (seed: u16) {
  set_time_limit(120s)
  var call_out = CallOut(seed)
  for _ in 0..9 {
    call_out.move_with_no_filters()
    call_out.check()
  }
}

// The crew goes to any cover in reach, whether or not the filters allow it.
fn CallOut.move_with_filters(edit self) {
  in_reach = model.covers.filter(it => @job.reach(it) > 0)
  cover = @dice.choice(in_reach) else one_of(edit @dice, model.covers)
  match @dice.below(10) {
    0..=2 => @change_the_filters()
    3 if not @job.seen.is_empty() => @take_one_back()
    4..=5 => @jet(cover, 50)
    else => {
      point = if @job.has_backup() or @dice.below(4) == 0 { cover } else { @caller }
      @tick(point, @is_flooded(point))
    }
  }
}

test "a job whose filters change between its reports gets the model's answers" (seed: u16) {
  set_time_limit(120s)
  var call_out = CallOut(seed)
  for _ in 0..12 {
    call_out.move_with_filters()
    call_out.check()
  }
}
