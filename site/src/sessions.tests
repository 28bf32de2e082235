// Works the page at random by its own controls, and compares it with the model after each step.
import random
import test_tabs { BrowserTab, css, wait }
import ./crew { Card, new_job, press_on, refusals, report_count }
import ./model { Job, Seen, name, way_out }
import ./screen

with test_tabs

// Reports made at random would nearly always conflict, so most tell the truth about `blocked`.
type Session {
  tab: BrowserTab,
  dice: random.Rng,
  blocked: Size,
  job: Job = Job {},
  has_jets: Bool = false,
}

fn begin(seed: Int) -> Session {
  var session = Session { tab: new_job(), dice: random.new(seed), blocked: 1 }
  session.tab.set_frame_rate(2)
  session.take_a_call()
  session
}

fn Session.one_of(edit self, choices: [Size]) -> Size { choices[@dice.below(choices.size)] }

fn Session.truth(self, point: Size) -> Seen {
  Seen { point, is_backing_up: way_out(point).has(@blocked) }
}

fn Session.press(edit self, seen: Seen) {
  @job.press(seen)

  // Without a pause, a second press in the same place is a double click, which zooms the map.
  wait(1s)
  if model.properties.has(seen.point) {
    crew.tick(@tab, [name(seen.point)])
  } else {
    crew.record(
      @tab,
      name(seen.point),
      if seen.is_backing_up { "Backing up" } else { "Running freely" },
    )
    screen.expect_card(@tab, @job, seen.point)
    @tab.press("escape")
  }
}

// This answers the green card, or takes back a report that's in conflict.
fn Session.do_as_asked(edit self) {
  if @tab.count(css(".outcomes")) > 0 {
    seen = @truth(screen.advised(@tab) else panic("the card names no cover"))
    @tab.click(
      css(
        ".outcomes [data-flow={if seen.is_backing_up { "backing_up" } else { "running_freely" }}]"
      )
    )
    @job.press(seen)
  } else if @has_jets and screen.advised(@tab) is some(cover) and not @has_jet(cover, @job.hose) {
    crew.meet_nothing(@tab)
    @job.miss(cover, @job.hose)
  } else if @dice.choice(@tab.texts(css(".clash li"))) is some(row) {
    turn =
      @job.seen.find_where(it => row.starts_with(screen.row_for(it))) else panic("no such report")
    wait(1s)
    @tab.click("Take back {screen.title(@job.seen.remove(turn))}")
  } else {
    @change_the_kit()
  }
}

// Two jets of one length from one cover read the same, so the screen couldn't tell them apart.
// village.tests has those.
fn Session.has_jet(self, cover: Size, length: Int) -> Bool {
  @job.seen.any(it => it.point == cover and it.jet == length)
}

fn Session.jet_from_a_card(edit self) {
  cover = @dice.choice(model.covers.filter(it => @job.reach(it) > 0)) else return
  length = 1 + @dice.below(@job.hose)
  if @has_jet(cover, length) { return }
  crew.jet(@tab, name(cover), "{length}")
  @job.miss(cover, length)
  screen.expect_card(@tab, @job, cover)
  @tab.click("Close {name(cover)}")
}

fn Session.take_a_call(edit self) {
  @tab.click("New job")
  @job.seen = []
  caller = @one_of(model.properties)
  @blocked = @one_of(way_out(caller))
  @press(@truth(caller))
}

fn Session.change_the_kit(edit self) {
  match @dice.below(6) {
    0 => {
      choice = @dice.below(5)
      @tab.type("Deepest", ["Any", "Any", "Up to 4.0 m", "Up to 3.0 m", "Up to 1.5 m"][choice])
      @job.deepest_cm = [none, none, some(400), some(300), some(150)][choice]
    }
    1 => {
      @job.busiest = min(@dice.below(4), 2)
      @tab.type("Traffic", ["None", "Quiet or none", "Any"][@job.busiest])
    }
    2 => {
      @tab.click("Allow private land")
      @job.allows_private = not @job.allows_private
    }
    3 => {
      @job.hose = @dice.below(151)
      @tab.type("Slide the hose length", "{@job.hose}")
    }
    else => {
      @job.hose = if @dice.below(8) == 0 { @dice.below(1000) } else { @dice.below(60) }
      @tab.type("Hose length", "{@job.hose}")
    }
  }

  @job.note_filters()
}

fn Session.step(edit self) {
  match @dice.below(if @has_jets { 26 } else { 20 }) {
    0 => @take_a_call()
    1 => @tab.reload()
    2 => @press(Seen { point: @one_of(model.properties), is_backing_up: true })
    3 => @press(Seen { point: @one_of(model.covers), is_backing_up: @dice.below(2) == 0 })
    4..=5 => @press(@truth(@one_of(model.properties.filter(it => way_out(it).has(@blocked)))))
    6..=9 => @press(@truth(@one_of(model.covers)))
    10..=15 => @do_as_asked()
    16..=19 => @change_the_kit()
    else => @jet_from_a_card()
  }
}

// A session takes seconds in Chromium, so there are just a few. To search further, add seeds.
test "the page agrees with a plain model after every step" {
  set_time_limit(120s)
  var session = begin(each(0..8))
  for _ in 0..20 {
    session.step()
    screen.expect_to_show(session.tab, session.job)
  }
}

test "the page agrees with the model when jets miss too" {
  set_time_limit(120s)
  var session = begin(each(8..14))
  session.has_jets = true
  for _ in 0..20 {
    session.step()
    screen.expect_to_show(session.tab, session.job)
  }
}

// Opens no card, the advised cover's or another's, and may type any length in it.
fn Session.open_a_card(edit self, advised: Size) -> Size? {
  cover = match @dice.below(5) {
    0 => {
      @tab.press("escape")
      return none
    }
    1 => @one_of(@job.shortlist())
    else => advised
  }

  wait(1s)
  crew.choose(@tab, name(cover))
  if @dice.below(4) > 0 { @tab.type("Paid out", "{@dice.below(@job.hose + 10)}") }
  cover
}

// Presses either card's "Met nothing". The length that counts is read from the screen.
fn Session.jet_by_either_button(edit self, advised: Size) {
  opened = @open_a_card(advised)
  (card, cover) = match opened {
    some(own) if @dice.below(3) == 0 => (Card.own, own)
    else => (Card.green, advised)
  }

  screen.expect_each_way(@tab, @job)
  reports = @job.seen.size
  @job.miss(cover, screen.jet_length(@tab, @job, cover))
  wait(1s)
  press_on(@tab, card, "Met nothing")
  expect report_count(@tab) == @job.seen.size
  expect refusals(@tab).count(it => it.0 == card) == if @job.seen.size == reports { 1 } else { 0 }
  if opened == cover { expect @tab.count(css("[role=alert].danger")) <= 1 }
  screen.expect_verdict(@tab, @job)
}

test "whichever button records a jet, it has the length that's shown for its cover" {
  set_time_limit(120s)
  var session = begin(each(14..17))
  for _ in 0..24 {
    match screen.advised(session.tab) {
      none => session.take_a_call()
      some(_) if session.tab.count(css(".outcomes")) > 0 => session.do_as_asked()
      some(advised) => session.jet_by_either_button(advised)
    }
  }
}

fn Session.report(edit self, backing_up: [Str], running_freely: [Str]) {
  for site in backing_up {
    @press(Seen { point: model.named(site), is_backing_up: true })
  }

  for site in running_freely {
    @press(Seen { point: model.named(site), is_backing_up: false })
  }
}

// The sentence shows that this is the screen that was meant, and the model checks all of it.
fn Session.expect_with_hose(edit self, hose: Int, sentence: Str) {
  @tab.type("Hose length", "{hose}")
  @job.hose = hose
  expect @tab.has_text(css(".panel"), sentence)
  screen.expect_to_show(@tab, @job)
}

test "the page agrees with the model on the screens that chance may miss" {
  set_time_limit(120s)
  var session = Session { tab: new_job(), dice: random.new(0), blocked: 1 }
  session.tab.set_frame_rate(2)

  // That leaves the 43 m from M5 to M4, so two hoses meet from 22 m up.
  session.report(["1 High Street", "Chip shop"], ["M4"])
  session.expect_with_hose(21, "Looking under another listed cover wouldn't narrow it down.")
  session.report(["M5"], [])
  session.expect_with_hose(0, "A 43 m hose would reach it all")
  session.expect_with_hose(21, "Looking under another listed cover wouldn't narrow it down.")
  session.expect_with_hose(22, "reaches the rest.")
  session.expect_with_hose(43, "43 m of hose reaches every suspect pipe")

  session.report(["M12", "M22", "School"], ["M16", "M15", "M25", "M24"])
  session.expect_with_hose(43, "In conflict in the same way")
  expect session.tab.count(css(".clash")) > 1
}
