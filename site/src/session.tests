// The page and the plain model side by side, for the random page tests. Each move is made in both,
// and each test chooses its own mix of moves and what to compare.
import random
import test_tabs { BrowserTab, wait }
import ./crew
import ./dice
import ./history { History }
import ./model { Job, Seen, name }
import ./screen

pub data Session { tab: BrowserTab, dice: random.Rng, job: Job, history: History }

// It starts on the first visit.
pub fn Session.new(seed: Int) -> Session {
  tab = crew.orchard_road_job()
  tab.set_frame_rate(2)
  job = model.first_visit()
  Session { tab, dice: random.new(seed), job, history: History(job) }
}

pub fn Session.one_of<T: Copy>(edit self, choices: [T]) -> T { dice.one_of(edit @dice, choices) }

// Changes the model's reports, as one step for Undo. A test that presses a button for itself has to
// call this too.
pub fn Session.change_model(edit self, make_change: fn(edit Job)) {
  before = copy @job
  make_change(edit @job)
  @history.record(before, @job)
}

// A cover is ticked on its own card, which is checked while it's open.
pub fn Session.press(edit self, seen: Seen) {
  @change_model(job => job.press(seen))

  // Without a pause, a second press in the same place is a double click, which zooms the map.
  wait(1s)
  if model.properties.has(seen.point) {
    crew.tick(@tab, [name(seen.point)])
  } else {
    button = if seen.is_backing_up { "Backing up" } else { "Running freely" }
    crew.record(@tab, name(seen.point), button)
    screen.expect_card(@tab, @job, seen.point)
    @tab.press("escape")
  }
}

pub fn Session.start_over(edit self) {
  wait(1s)
  @tab.click("New job")
  @change_model(job => job.seen = [])
}

pub fn Session.type_hose(edit self, metres: Int) {
  @tab.type("Hose length", "{metres}")
  @job.hose = metres
}

pub fn Session.slide_hose(edit self, metres: Int) {
  @tab.type("Slide the hose length", "{metres}")
  @job.hose = metres
}

pub fn Session.set_deepest(edit self, label: Str, limit_cm: Int?) {
  @tab.type("Deepest", label)
  @job.deepest_cm = limit_cm
  @note_filters()
}

pub fn Session.set_traffic(edit self, busiest: Int) {
  @tab.type("Traffic", ["None", "Quiet or none", "Any"][busiest])
  @job.busiest = busiest
  @note_filters()
}

pub fn Session.switch_private_land(edit self) {
  @tab.click("Allow private land")
  @job.allows_private = not @job.allows_private
  @note_filters()
}

fn Session.note_filters(edit self) {
  @job.note_filters()
  @history.note(@job)
}

// `focused` is the control that the keys are pressed in.
pub fn Session.undo(edit self, focused: Str) {
  @tab.press_in(focused, "ctrl+z")
  @history.undo(edit @job)
}

pub fn Session.redo(edit self, focused: Str) {
  @tab.press_in(focused, "ctrl+shift+z")
  @history.redo(edit @job)
}

// That leaves nothing to undo.
pub fn Session.reload(edit self) {
  @tab.reload()
  @history = History(@job)
}
