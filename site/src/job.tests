// Saving the job, sharing it between tabs, and Undo and Redo.
import random
import test_tabs { BrowserTab, css, open_tab, wait }
import ./crew {
  draws, load_example, log, logged_sites, meet_nothing, new_job, open_saved_job,
  orchard_after_a_miss, orchard_road_job, record, report_count, saved_job, show_reports,
  suspect_length, tick,
}
import ./dice { one_of }

with test_tabs

test "ticks last through a reload, and two tabs add to the same job" {
  set_time_limit(120s)
  first = new_job()
  second = open_tab("/")
  tick(first, ["Taproom"])
  tick(second, ["School"])
  first.reload()
  expect draws(first, "suspect", ["M2", "M1"]) and draws(second, "suspect", ["M2", "M1"])
}

test "a saved job that can't be read gives way to the example" {
  tab = open_saved_job(`{"ticks": {"School": "backing_up"}, "hose": -4}`)
  expect suspect_length(tab) == "110 m" and tab.value("Hose length") == "40"
}

test "a job that was saved before there were jets still opens" {
  tab = open_saved_job(
    `{"ticks":{"1 School Lane":"backing_up","M26":"backing_up","M19":"running_freely"},"hose":35,"filters":{"deepest_cm":300,"busiest":"quiet_road","allows_private":false}}`
  )
  expect log(tab).size == 3 and suspect_length(tab) == "74 m"
  expect ["Hose length", "Deepest", "Traffic"].map(it => tab.value(it))
    == ["35", "300", "quiet_road"]
  expect not tab.is_checked("Allow private land")
}

test "two tabs add jets and ticks to the same job, and Undo can't erase the other's" {
  set_time_limit(120s)
  first = orchard_road_job()
  tick(first, ["5 Pippin Close"])
  second = orchard_after_a_miss()
  expect suspect_length(first) == "70 m" and first.is_disabled("Undo")
  record(first, "M12", "Backing up")
  expect log(second)[4..] == ["M3 jet of 40 m met nothing 70 m left", "M12 backing up 32 m left"]
}

test "Undo can't erase another tab's tick" {
  set_time_limit(120s)
  first = new_job()
  tick(first, ["School"])
  tick(open_tab("/"), ["Brewery"])
  expect first.is_checked("Brewery") and first.is_disabled("Undo")
}

// A tab that's frozen, as a phone's are in the background, isn't told of another's saves.
test "a tab that missed another's work doesn't save over it" {
  theirs = `{"ticks": {"School": "backing_up"}, "filters": {"deepest_cm": 150}}`
  tab = open_tab("/")
  tick(tab, ["Brewery"])
  tab.store(:local, "job", theirs, is_heard: false)
  tab.click(each("Undo", "Allow private land"))
  expect tab.is_checked("School") and tab.value("Deepest") == "150"
}

// The other tab took back M3's tick. This crew wasn't shown the pipes below M3, so it didn't jet
// them.
test "a tab that missed another's save adds its jet to the newest job" {
  tab = orchard_road_job()
  tab.store(:local, "job", `{"ticks": {"M13": "backing_up"}, "hose": 99}`, is_heard: false)
  meet_nothing(tab)
  expect log(tab) == ["M13 backing up 216 m left", "M3 jet of 40 m met nothing 176 m left"]
  expect tab.value("Hose length") == "99"

  tab.store(:local, "job", `{"ticks": {"Boatyard": "backing_up"}}`, is_heard: false)
  meet_nothing(tab)
  expect tab.has_text(css(".toasts"), "That jet wasn't recorded") and report_count(tab) == 1
}

test "an example that only changes the reports' order is a step to undo" {
  tab = open_tab("/")
  tab.click("Reports (3)")
  for key in ["space", "enter"] { tab.press_in("4 Pippin Close", key) }
  load_example(tab, "Two calls from the orchard")
  expect logged_sites(tab) == ["4 Pippin Close", "6 Orchard Road", "M3"]
  tab.click("Undo")
  expect logged_sites(tab) == ["6 Orchard Road", "M3", "4 Pippin Close"]
}

// This isn't a Session, since the model has no notion of a tab that shows one job while another is
// saved. It goes by the saved text, and keeps the text that each Undo and Redo should bring back.
type SaveWatcher {
  tab: BrowserTab,
  dice: random.Rng,
  past: List<Text> = [],
  future: List<Text> = [],
}

fn SaveWatcher.whole_job(self) -> Text { saved_job(@tab) else panic("nothing is saved") }

// The text of the ticks and the jets, in their order.
fn SaveWatcher.saved(self) -> Text { @whole_job().cut_text(`"held_back"`).0 }

fn SaveWatcher.is_on_the_sheet(self) -> Bool { @tab.count(css(".tick-sheet")) > 0 }

// The pause keeps two presses in one place from being a double click.
fn SaveWatcher.click(self, target: Str) {
  wait(1s)
  @tab.click(target)
}

fn SaveWatcher.change_by(edit self, target: Str) {
  before = @saved()
  @click(target)
  if @saved() != before {
    @past.push(before)
    @future.clear()
  }
}

fn SaveWatcher.change(edit self) {
  if @is_on_the_sheet() {
    @change_by(one_of(edit @dice, ["School backing up", "M3 backing up", "M3 running freely"]))
    return
  }

  match @dice.below(9) {
    0 => @change_by("New job")
    1 => @load_the_example()
    2 => {
      // A second tick puts the report last, so these may differ only in their order.
      @load_the_example()
      @tick_once_or_twice()
      @load_the_example()
    }
    3..=5 => @miss_and_maybe_take_it_back()
    else => @tick_once_or_twice()
  }
}

fn SaveWatcher.miss_and_maybe_take_it_back(edit self) {
  if not @tab.is_visible("Met nothing") { @load_the_example() }
  if not @tab.is_visible("Met nothing") { return }
  @change_by("Met nothing")
  wait(1s)
  show_reports(@tab)
  remove = css(".log li[data-flow=jetted]:last-child button")
  if @tab.count(remove) > 0 and @dice.below(3) == 0 { @change_by(remove) }
}

fn SaveWatcher.load_the_example(edit self) {
  @click("Examples")
  @change_by("Two calls from the orchard")
}

fn SaveWatcher.tick_once_or_twice(edit self) {
  property = one_of(edit @dice, ["4 Pippin Close", "6 Orchard Road"])
  for _ in 0..=@dice.below(2) { @change_by(css(".property[aria-label='{property}']")) }
}

// The keys have to work wherever the focus is, except in the hose's own text.
fn SaveWatcher.press(edit self, button: Str, keys: Str) {
  if @is_on_the_sheet() {
    @tab.press(keys)
  } else if @dice.below(3) == 0 and @tab.is_enabled(button) {
    @click(button)
  } else {
    focused = one_of(edit @dice, ["Boatyard", "Traffic", "Slide the hose length", "Examples"])
    @tab.press_in(focused, keys)
  }
}

fn SaveWatcher.undo(edit self) {
  before = @saved()
  @press("Undo", "ctrl+z")
  expect @saved() == (@past.last() else before)
  if @past.pop() is not none { @future.push(before) }
}

fn SaveWatcher.redo(edit self) {
  before = @saved()
  @press("Redo", "ctrl+shift+z")
  expect @saved() == (@future.last() else before)
  if @future.pop() is not none { @past.push(before) }
}

// This tab may not hear of it. Either way, Undo mustn't reach past it.
fn SaveWatcher.save_from_another_tab(edit self) {
  caller = one_of(edit @dice, ["Brewery", "Taproom", "School"])
  ticked = "\{\"{caller}\":\"backing_up\"}"
  limits =
    "\{\"deepest_cm\":{150 + 50 * @dice.below(4)},\"busiest\":\"off_road\",\"allows_private\":true}"
  is_heard = @dice.below(4) == 0
  @tab.store(
    :local,
    "job",
    "\{\"ticks\":{ticked},\"jets\":[],\"held_back\":[],\"hose\":{100 + @dice.below(900)},\"filters\":{limits}}",
    is_heard: is_heard,
  )
  @past.clear()
  @future.clear()
}

fn SaveWatcher.change_one_filter(self) {
  if @is_on_the_sheet() { return }
  before = @whole_job()
  @click("Allow private land")
  expect @whole_job().replace("false", "true") == before.replace("false", "true")
}

fn SaveWatcher.move_at_random(edit self) {
  match @dice.below(16) {
    0..=5 => @change()
    6..=8 => @undo()
    9..=10 => @redo()
    11..=12 => @save_from_another_tab()
    13..=14 => @change_one_filter()
    else => @click(if @is_on_the_sheet() { "Done" } else { "Tick sheet" })
  }
}

test "Undo and Redo bring back exactly the reports that there were" {
  set_time_limit(120s)
  var watcher = SaveWatcher { tab: open_tab("/"), dice: random.new(each(0..4)) }
  watcher.tab.set_frame_rate(2)
  watcher.tab.type("Hose length", "50")
  for _ in 0..40 { watcher.move_at_random() }
}
