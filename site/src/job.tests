// Works the job at random, and expects Undo and Redo to bring back just what was saved before.
import random
import test_tabs { BrowserTab, css, open_tab, wait }
import ./crew { saved_job }

with test_tabs

type Walk { tab: BrowserTab, dice: random.Rng, past: List<Text> = [], future: List<Text> = [] }

fn Walk.whole_job(self) -> Text { saved_job(@tab) else panic("nothing is saved") }

// The text of the ticks and the jets, in their order.
fn Walk.saved(self) -> Text { @whole_job().cut_text(`"held_back"`).0 }

fn Walk.one_of(edit self, choices: [Str]) -> Text { choices[@dice.below(choices.size)] }

fn Walk.is_on_the_sheet(self) -> Bool { @tab.count(css(".tick-sheet")) > 0 }

// The pause keeps two presses in one place from being a double click.
fn Walk.click(self, target: Str) {
  wait(1s)
  @tab.click(target)
}

fn Walk.change_by(edit self, target: Str) {
  before = @saved()
  @click(target)
  if @saved() != before {
    @past.push(before)
    @future.clear()
  }
}

fn Walk.change(edit self) {
  if @is_on_the_sheet() {
    @change_by(@one_of(["School backing up", "M3 backing up", "M3 running freely"]))
    return
  }

  match @dice.below(9) {
    0 => @change_by("New job")
    1 => @load_the_example()
    2 => {
      // A second tick puts the report last, so these may differ only in their order.
      @load_the_example()
      @tick_once_or_twice()
      @load_the_example()
    }
    3..=5 => @miss_and_maybe_take_it_back()
    else => @tick_once_or_twice()
  }
}

fn Walk.miss_and_maybe_take_it_back(edit self) {
  if not @tab.is_visible("Met nothing") { @load_the_example() }
  if not @tab.is_visible("Met nothing") { return }
  @change_by("Met nothing")
  @click(css("[role=tab]:last-child"))
  remove = css(".log li[data-flow=jetted]:last-child button")
  if @tab.count(remove) > 0 and @dice.below(3) == 0 { @change_by(remove) }
}

fn Walk.load_the_example(edit self) {
  @click("Examples")
  @change_by("Two calls from the orchard")
}

fn Walk.tick_once_or_twice(edit self) {
  property = @one_of(["4 Pippin Close", "6 Orchard Road"])
  for _ in 0..=@dice.below(2) { @change_by(css(".property[aria-label='{property}']")) }
}

// The keys have to work wherever the focus is, except in the hose's own text.
fn Walk.press(edit self, button: Str, keys: Str) {
  if @is_on_the_sheet() {
    @tab.press(keys)
  } else if @dice.below(3) == 0 and @tab.is_enabled(button) {
    @click(button)
  } else {
    focused = @one_of(["Boatyard", "Traffic", "Slide the hose length", "Examples"])
    @tab.press_in(focused, keys)
  }
}

fn Walk.undo(edit self) {
  before = @saved()
  @press("Undo", "ctrl+z")
  expect @saved() == (@past.last() else before)
  if @past.pop() is not none { @future.push(before) }
}

fn Walk.redo(edit self) {
  before = @saved()
  @press("Redo", "ctrl+shift+z")
  expect @saved() == (@future.last() else before)
  if @future.pop() is not none { @past.push(before) }
}

// This tab may not hear of it. Either way, Undo mustn't reach past it.
fn Walk.save_from_another_tab(edit self) {
  ticked = "\{\"{@one_of(["Brewery", "Taproom", "School"])}\":\"backing_up\"}"
  limits =
    "\{\"deepest_cm\":{150 + 50 * @dice.below(4)},\"busiest\":\"off_road\",\"allows_private\":true}"
  is_heard = @dice.below(4) == 0
  @tab.store(
    :local,
    "job",
    "\{\"ticks\":{ticked},\"jets\":[],\"held_back\":[],\"hose\":{100 + @dice.below(900)},\"filters\":{limits}}",
    is_heard: is_heard,
  )
  @past.clear()
  @future.clear()
}

fn Walk.change_one_filter(self) {
  if @is_on_the_sheet() { return }
  before = @whole_job()
  @click("Allow private land")
  expect @whole_job().replace("false", "true") == before.replace("false", "true")
}

test "Undo and Redo bring back exactly the reports that there were" {
  set_time_limit(120s)
  var walk = Walk { tab: open_tab("/"), dice: random.new(each(0..4)) }
  walk.tab.set_frame_rate(2)
  walk.tab.type("Hose length", "50")
  for _ in 0..40 {
    match walk.dice.below(16) {
      0..=5 => walk.change()
      6..=8 => walk.undo()
      9..=10 => walk.redo()
      11..=12 => walk.save_from_another_tab()
      13..=14 => walk.change_one_filter()
      else => walk.click(if walk.is_on_the_sheet() { "Done" } else { "Tick sheet" })
    }
  }
}
