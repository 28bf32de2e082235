import test_tabs { BrowserTab, css, open_tab, role }
import ./crew {
  buttons, choose, log, logged_sites, orchard_after_a_miss, orchard_road_job, practising, press_on,
  record, saved_job, show_reports, step, suspect_length, tally, tick,
}
import ./model { Job }
import ./screen
import ./words

with test_tabs

const card_buttons = ".next-step .drill-buttons button"

fn is_cleared(tab: BrowserTab) -> Bool { tab.count(css(".cleared")) == 1 }

fn says_to_look(tab: BrowserTab) -> Bool {
  step(tab).first() is some(heading) and heading.ends_with("and look")
}

// The green card's first button is for a look, and its last is for a jet.
fn look_from_the_card(tab: BrowserTab) { tab.click(css("{card_buttons}:first-child")) }

fn jet_from_the_card(tab: BrowserTab) { tab.click(css("{card_buttons}:last-child")) }

test "following the advice clears the blockage, and the next call starts afresh" {
  tab = practising()
  tab.type("Hose length", "60")
  for _ in 0..5 {
    if not says_to_look(tab) { break }
    look_from_the_card(tab)
  }

  jet_from_the_card(tab)
  lifted = tab.count(css(".cover[data-flow]")).with_noun("cover", "covers")
  expect tab.texts(css(".cleared h2")) == ["Cleared, with {lifted} lifted"]
  expect tab.count(css(".burst")) == 1 and tab.count(css(".pipe[data-state=backed_up]")) == 0

  tab.click("Take another call")
  expect tally(tab) == ["0 covers lifted"] and tab.count(css(".burst")) == 0
  expect tab.count(css(".property[aria-checked=true]")) > 0
}

test "a jet that misses still costs a lift, but only once" {
  tab = practising()
  tab.type("Hose length", "0")
  choose(tab, "M25")
  for _ in 0..2 { tab.click("Jet from M25") }
  expect tab.has_text(css(".toasts"), "The hose from M25 met nothing.")
  expect tally(tab) == ["1 cover lifted"]
}

test "nothing that's done in practice changes the job's reports" {
  tab = orchard_road_job()
  record(tab, "M4", "Running freely")
  tab.click("Practice")
  tick(tab, ["School"])
  expect tab.has_text(css(".toasts"), "Nobody answers the door")
  tab.press("ctrl+z")
  record(tab, "M12", "Look under M12")
  show_reports(tab)
  expect tab.is_disabled("Remove M12")

  tab.click("Back to the job")
  expect logged_sites(tab) == ["4 Pippin Close", "6 Orchard Road", "M3", "M4"]
}

test "Redo waits until practice is over" {
  tab = orchard_road_job()
  tab.click("New job")
  tab.click("Undo")
  tab.click("Practice")
  tab.press("ctrl+shift+z")
  tab.click("Back to the job")
  expect tab.is_checked("4 Pippin Close")
  tab.press("ctrl+shift+z")
  expect not tab.is_checked("4 Pippin Close")
}

// Looks where the card says to, for as long as it does. Each screen has to be the model's.
fn narrow_it_down(tab: BrowserTab, kit: Job) {
  for _ in model.covers {
    screen.expect_to_show(tab, Job { ..kit, seen: screen.ticked(tab) })
    if not says_to_look(tab) { return }
    look_from_the_card(tab)
  }
}

test "a whole drill leaves what's saved, and what Undo and Redo will do" {
  set_time_limit(120s)
  tab = orchard_road_job()
  tab.type("Hose length", "60")
  tick(tab, ["5 Pippin Close", "School"])
  tab.click("Undo")
  (saved, shown) = (saved_job(tab), screen.ticked(tab))
  expect saved is not none and shown.size == 4

  tab.click("Practice")
  for button in ["Undo", "Redo", "Examples", "New job", "Tick sheet"] {
    expect not tab.is_visible(role(:button, button))
  }

  for key in ["space", "enter", "ctrl+z", "ctrl+z", "ctrl+shift+z"] {
    tab.press_in("Boatyard", key)
  }

  narrow_it_down(tab, Job { hose: 60 })
  jet_from_the_card(tab)
  tab.click("Take another call")
  jet_from_the_card(tab)
  expect saved_job(tab) == saved

  tab.click("Back to the job")
  screen.expect_to_show(tab, Job { seen: shown, hose: 60 })
  tab.click("Redo")
  expect tab.is_checked("School") and tab.is_disabled("Redo")
  for _ in 0..2 { tab.click("Undo") }
  expect tab.is_visible("Example: Two calls from the orchard") and tab.is_disabled("Undo")
}

test "the hose and the filters are the crew's, in a drill and after it" {
  set_time_limit(120s)
  tab = orchard_road_job()
  job = Job { seen: screen.ticked(tab), hose: 77, busiest: 1, allows_private: false }
  tab.click("Allow private land")
  tab.click("Practice")
  tab.type("Hose length", "77")
  tab.type("Traffic", "Quiet or none")
  narrow_it_down(tab, job)

  tab.click("Back to the job")
  screen.expect_to_show(tab, job)
}

test "a reload ends a drill, and another tab's tick goes to the job and not to the drill" {
  set_time_limit(120s)
  tab = practising()
  callers = screen.ticked(tab)
  other = open_tab("/")
  expect tally(other) == []
  record(other, "M4", "Running freely")
  expect screen.ticked(tab) == callers

  tab.reload()
  expect tally(tab) == [] and suspect_length(tab) == "67 m"
}

test "a drill's jet first clears it with just the hose that the blockage is away" {
  set_time_limit(120s)
  tab = practising()
  narrow_it_down(tab, Job {})
  cover = screen.advised(tab) else panic("nothing is advised")
  choose(tab, model.name(cover))

  var hose = 0
  while not is_cleared(tab) and hose < 100 {
    hose += 1
    tab.type("Slide the hose length", "{hose}")
    press_on(tab, :own, "Jet from {model.name(cover)}")
  }

  // Once it's cleared, the page says which metre of which pipe it was in.
  said = tab.texts(css(".cleared p"))[0]
  pipe = model.pipes.first_where(it => said.ends_with(" m below {words.place(it)}."))
    else panic("no such pipe")
  needed = model.hose_needed(cover, model.metres_of(pipe))
  metre = needed.find(hose) else panic("that hose doesn't end in this pipe")
  expect said.contains(", {metre + 1} m below ")
}

test "when a drill needs two jets, the card has a button for each" {
  set_time_limit(120s)
  tab = practising()
  tab.type("Hose length", "15")
  narrow_it_down(tab, Job { hose: 15 })
  expect step(tab)[1].ends_with("M12 reaches the rest.")
  expect buttons(tab, :green) == ["Jet from M4", "Jet from M12"]
}

// Presses the card's first button for a look, or else its first that jets, until it's cleared.
fn follow_the_card(tab: BrowserTab) {
  for _ in 0..6 {
    is_a_look = says_to_look(tab)
    text = buttons(tab, :green).first_where(it => is_a_look or it.starts_with("Jet")) else return
    press_on(tab, :green, text)
  }
}

// With any of these hoses, each metre that a drill can block is in reach of some cover.
test "the card's own buttons are enough to finish a drill" {
  set_time_limit(120s)
  tab = practising()
  for hose in [30, 35, 40, 45, 50, 60, 80, 30, 40] {
    tab.type("Hose length", "{hose}")
    follow_the_card(tab)
    expect is_cleared(tab)
    tab.click("Take another call")
  }
}

fn metres_left(tab: BrowserTab) -> Int {
  suspect_length(tab).cut(' ').0.to_int() else panic("nothing is suspect")
}

// Presses the button for the card's first cover. Returns whether that was a jet that missed.
fn take_one_step(tab: BrowserTab) -> Bool {
  cover = model.name(screen.advised(tab) else panic("nothing is advised"))
  if says_to_look(tab) {
    tab.click("Look under {cover}")
    return false
  }

  before = metres_left(tab)
  tab.click("Jet from {cover}")
  if is_cleared(tab) { return false }
  expect log(tab).last() == "{cover} jet of 20 m met nothing {metres_left(tab)} m left"
  expect metres_left(tab) < before and tab.count(css(".listed[data-name={cover}]")) == 0
  expect tab.is_disabled("Remove the 20 m jet from {cover}") and not tab.is_visible("Met nothing")
  true
}

test "a drill's misses record themselves, and leave the job's jets alone" {
  set_time_limit(120s)
  tab = orchard_after_a_miss()
  logged = log(tab)
  var misses = 0
  for _ in 0..6 {
    tab.click("Practice")
    tab.type("Hose length", "20")
    expect tab.count(css(".map .jetted")) == 0
    while screen.advised(tab) is not none {
      if take_one_step(tab) { misses += 1 }
    }

    expect is_cleared(tab) or tab.is_visible("Shortlist (0)")
    tab.click("Back to the job")
    expect log(tab) == logged and suspect_length(tab) == "70 m"
  }

  expect misses > 0
}
