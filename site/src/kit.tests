// The hose's field. Its slider has hose_slider.tests.
import random
import test_tabs { BrowserTab, css, open_tab }
import ./crew { new_job, orchard_road_job, saved_job }
import ./dice { one_of }

with test_tabs

test "a hose length that can't be read is pointed out, with the length that's in use" {
  tab = orchard_road_job()
  expect tab.count(css(".hose small")) == 0

  // Each key counts as it's typed, so "12.5" was 12 on the way.
  for (typed, used) in [("", 40), ("-5", 40), ("long", 40), ("12.5", 12), ("1000", 100)] {
    tab.type("Hose length", typed)
    expect tab.texts(css(".hose small"))
      == ["Give whole metres, up to 999. Until then it's taken as {used} m."]
  }

  tab.press("tab")
  expect tab.value("Hose length") == "100" and tab.count(css(".hose small")) == 0
}

test "a length with a fraction is rounded down, even if it isn't typed from its start" {
  tab = orchard_road_job()
  tab.type("Hose length", "125")
  for key in ["left", "."] { tab.press(key) }
  expect tab.value("Hose length") == "12.5"
  expect tab.texts(css(".hose small"))
    == ["Give whole metres, up to 999. Until then it's taken as 12 m."]

  tab.press("ctrl+a")
  tab.paste("Hose length", "7.5")
  tab.press("tab")
  expect tab.value("Hose length") == "7"
}

test "the field follows another tab's hose, even while it has the focus" {
  set_time_limit(120s)
  tab = orchard_road_job()
  tab.type("Hose length", "30")
  open_tab("/").type("Hose length", "90")
  expect tab.is_visible("72 m of hose reaches every suspect pipe from here.")
  expect tab.value("Hose length") == "90"
}

fn hose_in_use(tab: BrowserTab) -> Int? {
  saved = try saved_job(tab)
  (try saved.cut_text(`"hose":`).1).cut(',').0.to_int()
}

fn edit_at_random(tab: BrowserTab, edit dice: random.Rng) {
  metres = dice.below(151)
  match dice.below(8) {
    0 => tab.type("Slide the hose length", "{metres}")
    1 => tab.store(:local, "job", "\{\"ticks\":\{},\"hose\":{metres},\"filters\":\{}}")
    2 => tab.type("Hose length", "{metres}")
    3 => {
      tab.press_in("Hose length", "ctrl+a")
      tab.paste("Hose length", one_of(edit dice, [
        "{metres}.9",
        ".{metres}",
        "{metres} m",
        " {metres}",
      ]))
    }
    else => {
      tab.press_in("Hose length", "end")
      for _ in 0..dice.below(3) { tab.press("left") }
      tab.press(one_of(edit dice, [".", "backspace", "{metres % 10}"]))
    }
  }
}

test "however the field is edited, the hose in use is its whole metres, and never more" {
  set_time_limit(120s)
  tab = new_job()
  var dice = random.new(each(0..3))
  for _ in 0..40 {
    edit_at_random(tab, edit dice)
    used = F64(hose_in_use(tab) else panic("no hose is saved"))
    if tab.value("Hose length").cut('m').0.trim().to_float() is some(entered) {
      expect used <= entered and (used == entered.floor() or entered >= 1000.0)
    } else {
      expect tab.count(css(".hose small")) == 1
    }
  }
}

// The warning goes when the field loses the focus, which is between a press and its release.
test "a click on a filter isn't lost when the hose's warning goes" {
  tab = orchard_road_job()
  tab.type("Hose length", "é😀 <b>")
  expect tab.count(css(".hose small")) == 1
  tab.click("Allow private land")
  expect not tab.is_checked("Allow private land")
}
