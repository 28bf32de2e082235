// A further report never adds a cover to the shortlist, so a cover that comes up against the
// filters is held back. staying.tests has the rule itself, without a page.
import random
import test_tabs { BrowserTab, open_tab, wait }
import ./crew {
  already_up, filtered_out, jet, listed, load_example, meet_nothing, new_job, open_saved_job,
  orchard_road_job, practising, quiet_orchard, reach_on_card, reaches, record, show_shortlist, step,
  suspect_length, tick,
}
import ./model { Job, Seen, name, named }
import ./road_covers { listed_on_roads, look_under, on_the_suspects }

with test_tabs

test "a report doesn't add a cover that's filtered out, until the filters have allowed it" {
  tab = quiet_orchard()
  record(tab, "M4", "Backing up")
  expect filtered_out(tab) == ["M4"]
  expect reach_on_card(tab)[0].ends_with("Your filters rule it out.")
  for button in ["Undo", "Redo"] { tab.click(button) }
  expect filtered_out(tab) == ["M4"]
  tab.reload()
  tab.click("Allow private land")
  jet(tab, "M4", "5")
  expect filtered_out(tab) == ["M4"] and not listed(tab).has("M4")

  for traffic in ["Any", "None"] { tab.type("Traffic", traffic) }
  expect listed(tab) == ["M3", "M4"]

  // M4 was held back before its jet, but it's still up.
  tab.click("Undo")
  expect listed(tab).sorted() == ["M3", "M4"]
}

test "a cover is held back until all the filters allow it at once" {
  tab = quiet_orchard()
  tab.type("Deepest", "Up to 2.5 m")
  record(tab, "M4", "Backing up")
  expect suspect_length(tab) == "43 m" and listed(tab) == ["M3"]

  for traffic in ["Any", "Quiet or none"] { tab.type("Traffic", traffic) }
  tab.type("Deepest", "Any")
  expect filtered_out(tab) == ["M4"] and not listed(tab).has("M4")

  for traffic in ["Any", "Quiet or none"] { tab.type("Traffic", traffic) }
  tab.type("Deepest", "Up to 2.5 m")
  tab.reload()
  expect listed(tab) == ["M4", "M3"] and already_up(tab) == ["M4", "M3"]
  expect step(tab)[0] == "Jet from M4, which is already up"
}

test "an example holds no cover back" {
  tab = quiet_orchard()
  tab.click("New job")
  tick(tab, ["4 Pippin Close", "6 Orchard Road"])
  record(tab, "M3", "Running freely")
  expect filtered_out(tab) == ["M3", "M4"]
  load_example(tab, "Two calls from the orchard")
  expect filtered_out(tab) == ["M4"]
}

test "a jet holds its cover back, and so does an Undo that brings the jet back" {
  tab = quiet_orchard()
  jet(tab, "M4", "5")
  expect suspect_length(tab) == "100 m" and not listed(tab).has("M4")
  expect reach_on_card(tab) == ["Reaches 70 of 100 m, with 40 m of hose. Your filters rule it out."]

  tab.click("Reports (4)")
  tab.click("Remove the 5 m jet from M4")
  for traffic in ["Any", "Quiet or none"] { tab.type("Traffic", traffic) }
  tab.click("Undo")
  show_shortlist(tab)
  expect suspect_length(tab) == "100 m" and filtered_out(tab) == ["M4"]
}

test "Undo still holds back a cover that the filters never allowed while it was up" {
  tab = quiet_orchard()
  record(tab, "M4", "Backing up")
  tab.click("New job")
  if each(false, true) {
    for traffic in ["Any", "Quiet or none"] { tab.type("Traffic", traffic) }
  }

  tab.click("Undo")
  expect listed(tab) == ["M3", "M12", "M26"] and filtered_out(tab) == ["M4"]
  expect step(tab)[0] == "Jet from M3, which is already up"
}

test "Undo and Redo don't hold back a cover that the filters allowed while it was up" {
  (away, back) = each(("New job", "Undo"), ("Undo", "Redo"))
  tab = quiet_orchard()
  record(tab, "M4", "Backing up")
  tab.type("Traffic", "Any")
  tab.click(away)
  tab.type("Traffic", "Quiet or none")
  tab.click(back)
  expect reaches(tab) == "M4 40 m, M3 40 m, M12 11 m, M26 7 m" and filtered_out(tab) == []
  expect already_up(tab) == ["M4", "M3"] and step(tab)[0] == "Jet from M4, which is already up"
  meet_nothing(tab)
  expect suspect_length(tab) == "3 m" and step(tab)[0] == "Jet from M3, which is already up"
}

test "two tabs agree on what stays, even if one missed the other's filter" {
  set_time_limit(120s)
  first = orchard_road_job()
  second = quiet_orchard()
  record(first, "M4", "Backing up")
  expect filtered_out(second) == ["M4"]
  second.type("Traffic", "Any")
  first.type("Traffic", "None")
  expect listed(second).sorted() == ["M3", "M4"] and listed(first) == listed(second)

  // The newest filters allow M12, though this tab still shows it as filtered out.
  first.store(:local, "job", `{"ticks": {"M13": "backing_up"}}`, is_heard: false)
  record(first, "M12", "Running freely")
  first.type("Traffic", "None")
  expect listed(first).has("M12")
}

test "no cover is held back in a save that has no list of them" {
  tab = open_saved_job(
    `{"ticks":{"4 Pippin Close":"backing_up","6 Orchard Road":"backing_up","M3":"running_freely"},"jets":[{"cover":"M12","length":10,"ruled_out":[{"pipe":"M12","from":0,"to":10},{"pipe":"J6","from":9,"to":19}],"ticks_before":3}],"hose":40,"filters":{"deepest_cm":250,"busiest":"main_road","allows_private":true}}`
  )
  expect reaches(tab) == "M12 58 m, M3 40 m, M13 28 m, M15 4 m, M14 3 m"
}

test "a cover is still held back in a save that has its held-back covers last" {
  tab = open_saved_job(
    `{"ticks":{"4 Pippin Close":"backing_up","6 Orchard Road":"backing_up","M3":"running_freely"},"jets":[{"cover":"M4","length":5,"ruled_out":[{"pipe":"M4","from":0,"to":5},{"pipe":"M12","from":24,"to":29}],"ticks_before":3}],"hose":40,"filters":{"busiest":"quiet_road","allows_private":true},"held_back":["M4"]}`
  )
  expect suspect_length(tab) == "100 m" and filtered_out(tab) == ["M4"]
  expect already_up(tab) == ["M3"]
}

test "a saved job that lists an allowed cover as held back doesn't hold it back after Undo" {
  tab = open_saved_job(
    `{"ticks":{"4 Pippin Close":"backing_up","M4":"backing_up"},"held_back":["M4"]}`
  )
  tab.click("New job")
  tab.type("Traffic", "Quiet or none")
  tab.click("Undo")
  expect already_up(tab) == ["M4"]
}

test "a drill's look doesn't add a cover that's filtered out, until the filters have allowed it" {
  set_time_limit(120s)
  tab = practising()
  tab.type("Traffic", "None")
  cover = on_the_suspects(tab)
  look_under(tab, cover)
  tab.click("Allow private land")
  expect listed_on_roads(tab) == []

  changer = if each(false, true) { open_tab("/") } else { tab }
  for traffic in ["Any", "None"] { changer.type("Traffic", traffic) }
  expect listed_on_roads(tab) == [cover]
}

test "a cover that's held back in the job is still held back after a drill" {
  tab = orchard_road_job()
  tab.type("Traffic", "None")
  record(tab, "M4", "Backing up")
  tab.click("Practice")
  look_under(tab, on_the_suspects(tab))
  tab.click("Back to the job")
  expect listed_on_roads(tab) == [model.named("M3")]
}

// Each report has a number, since one that's taken back and made again is a new report.
data Version { job: Job = Job {}, numbers: Map<Seen, Int> = Map() }

// `allowed` has the number of each report whose cover the filters have allowed while it was there.
type Walk {
  tab: BrowserTab,
  dice: random.Rng,
  now: Version = Version {},
  past: List<Version> = [],
  future: List<Version> = [],
  made: Int = 0,
  allowed: Set<Int> = Set(),
}

fn Walk.begin_a_step(edit self) {
  @past.push(@now)
  @future.clear()
  wait(1s)
}

fn Walk.tick(edit self, site: Str) {
  @begin_a_step()
  seen = Seen { point: named(site), is_backing_up: true }
  if model.covers.has(seen.point) {
    crew.record(@tab, site, "Backing up")
  } else {
    crew.tick(@tab, [site])
  }

  @now.job.press(seen)
  @made += 1
  @now.numbers[seen] = @made
}

fn Walk.start_over(edit self) {
  if @now.job.seen.is_empty() { return }
  @begin_a_step()
  @tab.click("New job")
  @now.job.seen = []
}

fn Walk.switch_the_filter(edit self) {
  @now.job.busiest = 3 - @now.job.busiest
  @now.job.note_filters()
  @tab.type("Traffic", if @now.job.busiest == 1 { "Quiet or none" } else { "Any" })
}

// A cover comes back as it was, unless it's staying now or one of its reports has been allowed.
fn Walk.restore(edit self, take other: Version, keys: Str) {
  @tab.press_in("Traffic", keys)
  other.job.busiest = @now.job.busiest
  other.job.held_back = other.job.held_back.filter(cover => {
    is_staying = @now.job.is_up(cover) and not @now.job.held_back.has(cover)
    reports = other.job.seen.filter(it => it.point == cover)
    not is_staying and not reports.any(it => @allowed.has(other.numbers[it]))
  })

  other.job.note_filters()
  @now = other
}

fn Walk.undo(edit self) {
  earlier = @past.pop() else return
  @future.push(@now)
  @restore(earlier, "ctrl+z")
}

fn Walk.redo(edit self) {
  later = @future.pop() else return
  @past.push(@now)
  @restore(later, "ctrl+shift+z")
}

fn Walk.check(edit self) {
  for it in @now.job.seen {
    if @now.job.allows(it.point) { @allowed.add(@now.numbers[it]) }
  }

  expect listed(@tab).sorted() == @now.job.shortlist().map(name).sorted()
}

// M3 and M4 are on the main road. Each round starts by holding one back, and the filter changes
// often, since it takes several changes in the right places to tell one history from another.
test "a cover is held back after Undo or Redo just if its reports were never allowed" {
  set_time_limit(120s)
  var walk = Walk { tab: new_job(), dice: random.new(each(0..3)) }
  walk.tab.set_frame_rate(2)

  // That leaves nothing to undo.
  walk.tab.reload()
  for _ in 0..6 {
    if walk.now.job.busiest == 2 { walk.switch_the_filter() }
    walk.start_over()
    walk.tick("4 Pippin Close")
    walk.tick(["M3", "M4"][walk.dice.below(2)])
    for _ in 0..10 {
      match walk.dice.below(12) {
        0..=1 => walk.tick(["M3", "M4", "5 Pippin Close"][walk.dice.below(3)])
        2 => walk.start_over()
        3..=7 => walk.switch_the_filter()
        8..=9 => walk.undo()
        else => if walk.future.is_empty() { walk.undo() } else { walk.redo() }
      }

      walk.check()
    }
  }
}
