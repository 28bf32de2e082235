// The hose's slider lies where a finger lands to scroll a phone's page.
import random
import test_tabs { BrowserTab, css, wait }
import ./crew {
  log, meet_nothing, orchard_on_a_phone, orchard_road_job, saved_job, step, suspect_length,
}
import ./dice { one_of }

with test_tabs

const slider = "Slide the hose length"

// This is a part of the page above the slider, where a finger presses nothing.
const above = css(".next-step h2")

// This is how far along the track the knob is at 40 m.
const knob = 0.29

// Puts a finger this far along the track, and returns where that is.
fn touch(tab: BrowserTab, share: F64) -> (F64, F64) {
  track = tab.bounding_box(slider)
  (x, y) = (track.width * share, track.height / 2.0)
  tab.finger_down(slider, x, y)
  (x, y)
}

fn tap(tab: BrowserTab, share: F64) {
  _ = touch(tab, share)
  tab.finger_up()
}

// The hose, by its field and by its slider.
fn hose(tab: BrowserTab) -> List<Text> { [tab.value("Hose length"), tab.value(slider)] }

test "a swipe up from the slider scrolls the page, and leaves the hose alone" {
  set_time_limit(120s)
  tab = orchard_on_a_phone()
  top = tab.bounding_box(slider).y
  (x, y) = touch(tab, each(0.5, 0.03, 0.97, knob))
  tab.finger_move(slider, x, y - 200.0)
  tab.finger_up()
  expect tab.bounding_box(slider).y < top - 100.0
  for _ in 0..2 {
    expect hose(tab) == ["40", "40"] and step(tab)[0] == "Jet from M3, which is already up"
    tab.reload()
  }
}

// A test's page stops as the flick ends, but the slider hears the same events as when it coasts.
test "a finger that stops a scroll on the slider leaves the hose alone" {
  set_time_limit(120s)
  tab = orchard_on_a_phone()
  for share in [0.5, 0.03, 0.97] {
    top = tab.bounding_box(slider).y
    tab.finger_down(above, 20.0, 10.0)
    tab.finger_move(above, 20.0, -90.0)
    tab.finger_up()
    expect tab.bounding_box(slider).y < top
    tap(tab, share)
    expect hose(tab) == ["40", "40"] and step(tab)[0] == "Jet from M3, which is already up"
  }

  tab.reload()
  meet_nothing(tab)
  expect suspect_length(tab) == "70 m"
  expect log(tab)[3..] == ["M3 jet of 40 m met nothing 70 m left"]
}

test "a tap leaves the hose and the knob alone" {
  tab = orchard_on_a_phone()
  for share in [0.5, 0.03, 0.97] {
    tap(tab, share)
    expect hose(tab) == ["40", "40"]
  }

  tab.reload()
  expect hose(tab) == ["40", "40"]
}

test "a tap leaves alone a hose that's longer than the slider goes" {
  tab = orchard_on_a_phone()
  tab.type("Hose length", "200")
  tap(tab, 0.5)
  expect hose(tab) == ["200", "150"]
  tab.reload()
  expect hose(tab) == ["200", "150"]
}

test "a finger that drags sideways, from the knob or the track, sets the hose as it goes" {
  tab = orchard_on_a_phone()
  (_, y) = touch(tab, each(knob, 0.8))
  tab.finger_move(slider, tab.bounding_box(slider).width / 2.0, y)
  expect hose(tab) == ["75", "75"] and step(tab)[0] == "Lift M12 and jet"
  tab.finger_up()
  tab.reload()
  expect hose(tab) == ["75", "75"]
}

test "a nudge leaves the hose alone, but a drag away and back sets it" {
  tab = orchard_on_a_phone()
  (x, y) = touch(tab, 0.5)
  tab.finger_move(slider, x + 12.0, y)
  tab.finger_up()
  expect hose(tab) == ["40", "40"]

  _ = touch(tab, 0.5)
  for across in [40.0, 0.0] { tab.finger_move(slider, x + across, y) }
  tab.finger_up()
  expect hose(tab) == ["75", "75"]
}

test "a pinch leaves the hose alone, whichever finger lands first, and a drag then sets it" {
  set_time_limit(120s)
  tab = orchard_on_a_phone()
  track = tab.bounding_box(slider)
  (x, y) = (track.width / 2.0, track.height / 2.0)
  order = each([1, 2], [2, 1])
  for finger in order {
    if finger == 1 { _ = touch(tab, 0.5) } else { tab.finger_down(above, 60.0, 10.0, finger: 2) }
  }

  tab.finger_move(above, 0.0, 10.0, finger: 2)
  tab.finger_move(slider, x + 100.0, y)
  for finger in order {
    expect hose(tab) == ["40", "40"]
    tab.finger_up(finger: finger)
  }

  expect hose(tab) == ["40", "40"]
  _ = touch(tab, knob)
  tab.finger_move(slider, x, y)
  tab.finger_up()
  expect hose(tab) == ["75", "75"]
}

test "a drag sets the hose after a swipe from the slider was interrupted" {
  tab = orchard_on_a_phone()
  (x, y) = touch(tab, 0.5)
  tab.finger_move(slider, x, y - 60.0)
  tab.cancel_touch()
  _ = touch(tab, knob)
  tab.finger_move(slider, x, y)
  expect hose(tab) == ["75", "75"]
}

test "the mouse and the keys set the hose, even after a tap" {
  tab = orchard_road_job()
  if each(false, true) { tap(tab, 0.9) }
  tab.click(slider)
  expect hose(tab) == ["75", "75"]
  tab.press("right")
  expect hose(tab) == ["76", "76"]

  track = tab.bounding_box(slider)
  tab.point_at(slider, track.width / 2.0, track.height / 2.0)
  tab.pointer_down()
  tab.point_at(slider, track.width, track.height / 2.0)
  expect hose(tab) == ["150", "150"]
  tab.pointer_up()
}

fn between(edit dice: random.Rng, low: Int, high: Int) -> F64 { F64(low + dice.below(high - low)) }

// Types any hose, and leaves the page room to scroll either way.
fn start_afresh(tab: BrowserTab, edit dice: random.Rng) {
  tab.type("Hose length", "{dice.below(200)}")
  tab.scroll_by(slider, 0.0, tab.bounding_box(slider).y - 700.0)
}

fn touch_anywhere(tab: BrowserTab, edit dice: random.Rng) -> (F64, F64) {
  touch(tab, between(edit dice, 2, 98) / 100.0)
}

// A finger often wanders before it sets off, and then goes at any angle.
test "whichever way a finger goes, it scrolls the page or sets the hose, and never both" {
  set_time_limit(120s)
  tab = orchard_on_a_phone()
  var dice = random.new(each(0..2)), scrolls = 0, slides = 0
  for _ in 0..24 {
    start_afresh(tab, edit dice)
    (before, saved) = (hose(tab), saved_job(tab))
    top = tab.bounding_box(css("main")).y

    (x, y) = touch_anywhere(tab, edit dice)
    tab.finger_move(slider, x + between(edit dice, -9, 10), y + between(edit dice, -4, 5))
    tab.finger_move(slider, x + between(edit dice, -90, 90), y + between(edit dice, -120, 120))
    has_scrolled = tab.bounding_box(css("main")).y != top

    // Even a change that was put back would have cleared another tab's Undo.
    if has_scrolled { expect saved_job(tab) == saved }
    tab.finger_up()
    if has_scrolled {
      expect hose(tab) == before and saved_job(tab) == saved
      scrolls += 1
    } else {
      expect tab.value("Hose length") == tab.value(slider)
      if hose(tab) != before { slides += 1 }
    }
  }

  expect scrolls >= 4 and slides >= 4
}

fn shown_and_saved(tab: BrowserTab) -> (List<Text>, Text?) { (hose(tab), saved_job(tab)) }

// A slider that a touch had left deaf would also leave the hose alone.
fn expect_slider_to_work(tab: BrowserTab, edit dice: random.Rng) {
  track = tab.bounding_box(slider)
  match dice.below(3) {
    // The mouse drags, since a click that lands on the knob doesn't move it.
    0 => {
      tab.point_at(slider, track.width * 0.1, track.height / 2.0)
      tab.pointer_down()
      tab.point_at(slider, track.width / 2.0, track.height / 2.0)
      tab.pointer_up()
    }
    1 => tab.type(slider, "75")
    else => {
      (_, y) = touch(tab, one_of(edit dice, [0.1, 0.9]))
      tab.finger_move(slider, track.width / 2.0, y)
      tab.finger_up()
    }
  }

  expect hose(tab) == ["75", "75"]
}

test "a finger that doesn't go sideways never changes the hose, even for a moment" {
  set_time_limit(120s)
  tab = orchard_on_a_phone()
  var dice = random.new(each(0..2))
  for _ in 0..10 {
    start_afresh(tab, edit dice)
    before = shown_and_saved(tab)
    (x, y) = touch_anywhere(tab, edit dice)
    for _ in 0..dice.below(4) {
      match dice.below(3) {
        0 => wait(1s)
        1 => tab.finger_move(slider, x + between(edit dice, -9, 10), y + between(edit dice, -9, 10))
        else => {
          down = between(edit dice, -120, 120)
          tab.finger_move(slider, x + down * between(edit dice, -50, 50) / 100.0, y + down)
        }
      }

      expect shown_and_saved(tab) == before
    }

    if dice.below(4) == 0 { tab.cancel_touch() } else { tab.finger_up() }
    expect shown_and_saved(tab) == before
    expect_slider_to_work(tab, edit dice)
  }
}

// Finger 1 is on the slider, and may have been dragging it before the others came. They lift in any
// order, and those that are left go on moving.
test "fingers that have shared the screen never change the hose" {
  set_time_limit(120s)
  tab = orchard_on_a_phone()
  track = tab.bounding_box(slider)
  var dice = random.new(each(0..2))
  for _ in 0..8 {
    start_afresh(tab, edit dice)
    var fingers = List.filled_by(2 + dice.below(2), i => i + 1)
    dice.shuffle(edit fingers)
    var before = shown_and_saved(tab)
    for turn, finger in fingers {
      target = if finger == 1 or dice.below(3) == 0 { slider } else { above }
      (x, y) = (track.width * between(edit dice, 2, 98) / 100.0, track.height / 2.0)
      tab.finger_down(target, x, y, finger: finger)
      if turn == 0 and finger == 1 and dice.below(2) == 0 {
        tab.finger_move(slider, x + 30.0, y)
        before = shown_and_saved(tab)
      }

      expect shown_and_saved(tab) == before
    }

    dice.shuffle(edit fingers)
    for turn, lifted in fingers {
      for finger in fingers[turn..] {
        if dice.below(3) == 0 { continue }
        (x, y) = (between(edit dice, -40, 220), between(edit dice, -20, 40))
        tab.finger_move(slider, x, y, finger: finger)
        expect shown_and_saved(tab) == before
      }

      tab.finger_up(finger: lifted)
      expect shown_and_saved(tab) == before
    }

    expect_slider_to_work(tab, edit dice)
  }
}
