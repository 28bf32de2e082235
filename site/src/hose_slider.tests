// The hose's slider lies where a finger lands to scroll a phone's page.
import random
import test_tabs { BrowserTab, css }
import ./crew { orchard_on_a_phone, orchard_road_job, step }

with test_tabs

const slider = "Slide the hose length"

// This is how far along the track the knob is at 40 m.
const knob = 0.29

// Puts a finger this far along the track, and returns where that is.
fn touch(tab: BrowserTab, share: F64) -> (F64, F64) {
  track = tab.bounding_box(slider)
  (x, y) = (track.width * share, track.height / 2.0)
  tab.finger_down(slider, x, y)
  (x, y)
}

// The hose, by its field and by its slider.
fn hose(tab: BrowserTab) -> List<Text> { [tab.value("Hose length"), tab.value(slider)] }

test "a swipe up from the slider scrolls the page, and leaves the hose alone" {
  set_time_limit(120s)
  tab = orchard_on_a_phone()
  top = tab.bounding_box(slider).y
  (x, y) = touch(tab, each(0.5, 0.03, 0.97, knob))
  tab.finger_move(slider, x, y - 200.0)
  tab.finger_up()
  expect tab.bounding_box(slider).y < top - 100.0
  for _ in 0..2 {
    expect hose(tab) == ["40", "40"] and step(tab)[0] == "Jet from M3, which is already up"
    tab.reload()
  }
}

test "a finger that drags the knob sideways sets the hose as it goes" {
  tab = orchard_on_a_phone()
  (_, y) = touch(tab, knob)
  tab.finger_move(slider, tab.bounding_box(slider).width / 2.0, y)
  expect hose(tab) == ["75", "75"] and step(tab)[0] == "Lift M12 and jet"
  tab.finger_up()
  tab.reload()
  expect hose(tab) == ["75", "75"]
}

test "a tap, the mouse and the keys set the hose" {
  tab = orchard_road_job()
  _ = touch(tab, 0.5)
  tab.finger_up()
  expect hose(tab) == ["75", "75"]
  tab.press_in(slider, "right")
  expect hose(tab) == ["76", "76"]

  track = tab.bounding_box(slider)
  tab.point_at(slider, track.width / 2.0, track.height / 2.0)
  tab.pointer_down()
  tab.point_at(slider, track.width, track.height / 2.0)
  expect hose(tab) == ["150", "150"]
  tab.pointer_up()
}

fn between(edit dice: random.Rng, low: Int, high: Int) -> F64 { F64(low + dice.below(high - low)) }

// A finger often wanders before it sets off, and then goes at any angle.
test "whichever way a finger goes, it scrolls the page or sets the hose, and never both" {
  set_time_limit(120s)
  tab = orchard_on_a_phone()
  var dice = random.new(each(0..2)), scrolls = 0, slides = 0
  for _ in 0..16 {
    tab.type("Hose length", "{dice.below(200)}")
    tab.scroll_by(slider, 0.0, tab.bounding_box(slider).y - 700.0)
    (before, saved) = (hose(tab), tab.stored(:local, "job"))
    top = tab.bounding_box(css("main")).y

    (x, y) = touch(tab, between(edit dice, 2, 98) / 100.0)
    tab.finger_move(slider, x + between(edit dice, -9, 10), y + between(edit dice, -4, 5))
    tab.finger_move(slider, x + between(edit dice, -90, 90), y + between(edit dice, -120, 120))
    has_scrolled = tab.bounding_box(css("main")).y != top

    // Even a change that was put back would have cleared another tab's Undo.
    if has_scrolled { expect tab.stored(:local, "job") == saved }
    tab.finger_up()
    if has_scrolled {
      expect hose(tab) == before and tab.stored(:local, "job") == saved
      scrolls += 1
    } else {
      expect tab.value("Hose length") == tab.value(slider)
      if hose(tab) != before { slides += 1 }
    }
  }

  expect scrolls >= 4 and slides >= 4
}
