// A slow, plain model of the village, for checking what the page shows. It reads the survey and
// shares no code with the rules, so that one slip can't change both.
import ./survey { sites }

// `number` counts from 1 at the top of the pipe.
pub data Metre { pipe: Size, number: Int }

// A tick, or else a jet of this length that met nothing.
pub data Seen {
  point: Size,
  is_backing_up: Bool = false,
  jet: Int? = none,
  ruled_out: List<Metre> = [],
}

// What the crew has told the page. `busiest` is 0 for no traffic, 1 for quiet roads and 2 for any.
// `held_back` is the covers whose first report would have lengthened the shortlist.
pub data Job {
  seen: List<Seen> = [],
  hose: Int = 40,
  deepest_cm: Int? = none,
  busiest: Int = 2,
  allows_private: Bool = true,
  held_back: List<Size> = [],
}

const points: List<Size> = List.filled_by(sites.size, point => point)
pub const pipes: List<Size> = points[1..]
pub const covers: List<Size> = points.filter(point => sites[point].kind == :cover)
pub const properties: List<Size> = points.filter(point => sites[point].kind is :house | :building)

pub fn name(point: Size) -> Text { sites[point].name }

pub fn named(wanted: Str) -> Size {
  sites.find_where(site => site.name == wanted) else panic("no site has this name")
}

const next: List<Size> = points.map(point => if point == 0 { 0 } else { named(sites[point].into) })

// The map has three units to the metre.
const lengths: List<Int> = points.map(point => {
  (from, to) = (sites[point].at, sites[next[point]].at)
  ((from.x - to.x).hypot(from.y - to.y) / 3.0).round().to_int_clamped(0, 9999)
})

pub fn metres_of(pipe: Size) -> List<Metre> {
  List.filled_by(lengths[pipe], i => Metre { pipe, number: i + 1 })
}

// A run ends at each metre that doesn't lead into another of these.
pub fn count_runs(metres: [Metre]) -> Int {
  metres.count(it => {
    is_last = it.number == lengths[it.pipe]
    not metres.has(
      if is_last {
        Metre { pipe: next[it.pipe], number: 1 }
      } else {
        Metre { ..it, number: it.number + 1 }
      }
    )
  })
}

// The pipes that a point's water goes through.
pub fn way_out(point: Size) -> List<Size> {
  var passed = List<Size>(), at = point
  while at != 0 {
    passed.push(at)
    at = next[at]
  }

  passed
}

// The way between two points is the pipes that take the water of just one of them.
fn way_between(a: Size, b: Size) -> List<Size> {
  (from_a, from_b) = (way_out(a), way_out(b))
  from_a.filter(it => not from_b.has(it)) + from_b.filter(it => not from_a.has(it))
}

fn distance(a: Size, b: Size) -> Int { way_between(a, b).sum(pipe => lengths[pipe]) }

const distances: List<List<Int>> = points.map(a => points.map(b => distance(a, b)))

// The hose that it takes to get through each of these metres.
pub fn hose_needed(cover: Size, metres: [Metre]) -> List<Int> {
  metres.map(it => {
    (top, bottom) = (distances[cover][it.pipe], distances[cover][next[it.pipe]])
    min(top + it.number, bottom + lengths[it.pipe] + 1 - it.number)
  })
}

// The metres whose blockage would cause all of this.
pub fn explanations(seen: [Seen]) -> List<Metre> {
  ways = seen.filter(it => it.jet is none).map(it => (way_out(it.point), it.is_backing_up))
  pipes
    .filter(pipe => ways.all(((way, is_backing_up)) => way.has(pipe) == is_backing_up))
    .flat_map(metres_of)
    .filter(metre => not seen.any(it => it.ruled_out.has(metre)))
}

pub fn Job.has_backup(self) -> Bool { @seen.any(it => it.is_backing_up) }

pub fn Job.suspects(self) -> List<Metre> {
  if @has_backup() { explanations(@seen) } else { [] }
}

pub fn Job.is_in_conflict(self) -> Bool { @has_backup() and @suspects().is_empty() }

// A report is in conflict if it spoils others that agree. In the village, two ticks are enough to
// spoil another, and three to spoil a jet, along with any of the jets.
pub fn Job.in_conflict(self) -> List<Seen> {
  if not explanations(@seen).is_empty() { return [] }
  var groups: List<(Int, List<Metre>)> = [(0, explanations([]))]
  for it in @seen {
    alone = Set.of(explanations([copy it]))
    larger = groups.map(
      ((ticks, agreed)) => (
        if it.jet is none { ticks + 1 } else { ticks },
        agreed.filter(metre => alone.has(metre)),
      )
    )

    groups.extend(larger.filter(((ticks, agreed)) => ticks <= 3 and not agreed.is_empty()))
  }

  @seen.filter(it => {
    alone = Set.of(explanations([copy it]))
    groups.any(((_, agreed)) => not agreed.any(metre => alone.has(metre)))
  })
}

pub fn Job.at(self, point: Size) -> Seen? {
  @seen.first_where(it => it.point == point and it.jet is none)
}

pub fn Job.take_back(edit self, point: Size) {
  @seen.retain(it => it.point != point or it.jet is not none)
}

fn Job.within(self, cover: Size, length: Int) -> List<Metre> {
  @suspects().filter(metre => hose_needed(cover, [metre])[0] <= length)
}

// One pass of the hose heads from its cover toward some one point.
pub fn Job.takes_two_passes(self, cover: Size, length: Int) -> Bool {
  ruled_out = @within(cover, length)
  not points.map(it => way_between(cover, it)).any(way => ruled_out.all(it => way.has(it.pipe)))
}

pub fn Job.miss(edit self, cover: Size, length: Int) {
  ruled_out = @within(cover, length)
  if not ruled_out.is_empty() { @add(Seen { point: cover, jet: length, ruled_out }) }
}

// A tick replaces any other at its site.
pub fn Job.add(edit self, seen: Seen) {
  (before, point) = (copy self, seen.point)
  if seen.jet is none { @take_back(point) }
  @seen.push(seen)
  if before.is_up(point) { return }

  @held_back.retain(it => it != point)
  if before.has_backup() and @is_listed(point) and not before.is_listed(point) {
    @held_back.push(point)
  }
}

// Pressing the same button again takes the report back.
pub fn Job.press(edit self, seen: Seen) {
  if @seen.has(seen) { @take_back(seen.point) } else { @add(seen) }
}

pub fn Job.is_up(self, cover: Size) -> Bool { @seen.any(it => it.point == cover) }

// This follows each change of a filter.
pub fn Job.note_filters(edit self) { @held_back = @held_back.filter(it => not @allows(it)) }

pub fn Job.can_use(self, cover: Size) -> Bool {
  @allows(cover) or (@is_up(cover) and not @held_back.has(cover))
}

pub fn Job.allows(self, cover: Size) -> Bool {
  site = sites[cover]
  traffic = match site.street.traffic {
    :off_road => 0
    :quiet_road => 1
    :main_road => 2
  }

  if @deepest_cm is some(deepest) and site.depth_cm > deepest { return false }
  traffic <= @busiest and (@allows_private or not site.street.is_private)
}

// The suspect metres that the hose gets through.
pub fn Job.reach(self, cover: Size) -> Int {
  hose_needed(cover, @suspects()).count(needed => needed <= @hose)
}

fn Job.is_listed(self, point: Size) -> Bool {
  covers.has(point) and @can_use(point) and @reach(point) > 0
}

pub fn Job.shortlist(self) -> List<Size> { covers.filter(it => @is_listed(it)) }

pub fn Job.hose_for_all(self, cover: Size) -> Int {
  hose_needed(cover, @suspects()).max() else panic("nothing is suspect")
}

pub fn Job.reach_it_together(self, first: Size, second: Size) -> Bool {
  (from_first, from_second) = (hose_needed(first, @suspects()), hose_needed(second, @suspects()))
  List.filled_by(from_first.size, i => min(from_first[i], from_second[i])).all(it => it <= @hose)
}

// The covers among these that aren't up yet.
pub fn Job.lifts(self, used: [Size]) -> Int { covers.count(it => used.has(it) and not @is_up(it)) }

// The fewest lifts with which one or two listed covers reach every suspect metre.
pub fn Job.fewest_lifts(self) -> Int? {
  listed = @shortlist()
  listed
    .flat_map(
      first => listed
        .filter(it => it >= first and @reach_it_together(first, it))
        .map(it => @lifts([first, it]))
    )
    .min()
}

// The suspect metres that would be left by one more report.
pub fn Job.left_by(self, seen: Seen) -> Int { explanations(@seen + [seen]).size }

pub fn Job.left_at_worst(self, point: Size) -> Int {
  max(@left_by(Seen { point, is_backing_up: true }), @left_by(Seen { point, is_backing_up: false }))
}

pub fn first_visit() -> Job {
  Job {
    seen: [
      Seen { point: named("4 Pippin Close"), is_backing_up: true },
      Seen { point: named("6 Orchard Road"), is_backing_up: true },
      Seen { point: named("M3"), is_backing_up: false },
    ],
  }
}

// These figures were worked out by hand for the tests of the shortlist and the next step.
test "the model gives the answers that are known for the first visit" {
  job = first_visit()
  expect job.suspects().size == 110 and job.shortlist().size == 8
  expect ["M4", "M17", "M5"].map(cover => job.reach(named(cover))) == [80, 16, 0]
  expect job.hose_for_all(named("M5")) == 110 and job.left_at_worst(named("M4")) == 67
}
