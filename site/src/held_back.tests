// Mixes reports and filters with Undo and Redo, and expects the plain model's shortlist each time.
import random
import test_tabs { BrowserTab, wait }
import ./crew { new_job }
import ./model { Job, Seen, name, named }

with test_tabs

// Each report has a number, since one that's taken back and made again is a new report.
data Version { job: Job = Job {}, numbers: Map<Seen, Int> = Map() }

// `allowed` has the number of each report whose cover the filters have allowed while it was there.
type Walk {
  tab: BrowserTab,
  dice: random.Rng,
  now: Version = Version {},
  past: List<Version> = [],
  future: List<Version> = [],
  made: Int = 0,
  allowed: Set<Int> = Set(),
}

fn Walk.begin_a_step(edit self) {
  @past.push(@now)
  @future.clear()
  wait(1s)
}

fn Walk.tick(edit self, site: Str) {
  @begin_a_step()
  seen = Seen { point: named(site), is_backing_up: true }
  if model.covers.has(seen.point) {
    crew.record(@tab, site, "Backing up")
  } else {
    crew.tick(@tab, [site])
  }

  @now.job.press(seen)
  @made += 1
  @now.numbers[seen] = @made
}

fn Walk.start_over(edit self) {
  if @now.job.seen.is_empty() { return }
  @begin_a_step()
  @tab.click("New job")
  @now.job.seen = []
}

fn Walk.switch_the_filter(edit self) {
  @now.job.busiest = 3 - @now.job.busiest
  @now.job.note_filters()
  @tab.type("Traffic", if @now.job.busiest == 1 { "Quiet or none" } else { "Any" })
}

// A cover comes back as it was, unless it's staying now or one of its reports has been allowed.
fn Walk.restore(edit self, take other: Version, keys: Str) {
  @tab.press_in("Traffic", keys)
  other.job.busiest = @now.job.busiest
  other.job.held_back = other.job.held_back.filter(cover => {
    is_staying = @now.job.is_up(cover) and not @now.job.held_back.has(cover)
    reports = other.job.seen.filter(it => it.point == cover)
    not is_staying and not reports.any(it => @allowed.has(other.numbers[it]))
  })

  other.job.note_filters()
  @now = other
}

fn Walk.undo(edit self) {
  earlier = @past.pop() else return
  @future.push(@now)
  @restore(earlier, "ctrl+z")
}

fn Walk.redo(edit self) {
  later = @future.pop() else return
  @past.push(@now)
  @restore(later, "ctrl+shift+z")
}

fn Walk.check(edit self) {
  for it in @now.job.seen {
    if @now.job.allows(it.point) { @allowed.add(@now.numbers[it]) }
  }

  expect crew.listed(@tab).sorted() == @now.job.shortlist().map(name).sorted()
}

// M3 and M4 are on the main road. Each round starts by holding one back, and the filter changes
// often, since it takes several changes in the right places to tell one history from another.
test "a cover is held back after Undo or Redo just if its reports were never allowed" {
  set_time_limit(120s)
  var walk = Walk { tab: new_job(), dice: random.new(each(0..3)) }
  walk.tab.set_frame_rate(2)

  // That leaves nothing to undo.
  walk.tab.reload()
  for _ in 0..6 {
    if walk.now.job.busiest == 2 { walk.switch_the_filter() }
    walk.start_over()
    walk.tick("4 Pippin Close")
    walk.tick(["M3", "M4"][walk.dice.below(2)])
    for _ in 0..10 {
      match walk.dice.below(12) {
        0..=1 => walk.tick(["M3", "M4", "5 Pippin Close"][walk.dice.below(3)])
        2 => walk.start_over()
        3..=7 => walk.switch_the_filter()
        8..=9 => walk.undo()
        else => if walk.future.is_empty() { walk.undo() } else { walk.redo() }
      }

      walk.check()
    }
  }
}
