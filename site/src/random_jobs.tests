// Works whole jobs at random by the page's own controls, and compares all that it shows with the
// model after each step.
import test_tabs { BrowserTab, css, wait }
import ./crew { Card, choose, jet, meet_nothing, press_on, refusals, report_count }
import ./model { Seen, name, way_out }
import ./screen
import ./session { Session }

with test_tabs

// Reports made at random would nearly always conflict, so most tell the truth about the pipe that's
// `blocked`.
fn truth(blocked: Size, point: Size) -> Seen {
  Seen { point, is_backing_up: way_out(point).has(blocked) }
}

// Starts a new job, and returns the pipe that's blocked.
fn take_a_call(edit session: Session) -> Size {
  session.start_over()
  caller = session.one_of(model.properties)
  blocked = session.one_of(way_out(caller))
  session.press(truth(blocked, caller))
  blocked
}

fn asks_for_a_look(tab: BrowserTab) -> Bool { tab.count(css(".outcomes")) > 0 }

fn answer_the_look(edit session: Session, blocked: Size) {
  seen = truth(blocked, screen.advised(session.tab) else panic("the card names no cover"))
  flow = if seen.is_backing_up { "backing_up" } else { "running_freely" }
  session.tab.click(css(".outcomes [data-flow={flow}]"))
  session.change_model(job => job.press(seen))
}

// This answers the green card, or takes back a report that's in conflict.
fn do_as_asked(edit session: Session, blocked: Size, has_jets: Bool) {
  if asks_for_a_look(session.tab) {
    answer_the_look(edit session, blocked)
  } else if has_jets
      and screen.advised(session.tab) is some(cover)
      and not has_jet(session, cover, session.job.hose) {
    meet_nothing(session.tab)
    session.change_model(job => job.miss(cover, job.hose))
  } else if session.dice.choice(session.tab.texts(css(".clash li"))) is some(entry) {
    turn = session.job.seen.find_where(it => entry.starts_with(screen.row_for(it)))
      else panic("no such report")
    wait(1s)
    session.tab.click("Take back {screen.title(session.job.seen[turn])}")
    session.change_model(job => _ = job.seen.remove(turn))
  } else {
    change_the_kit(edit session)
  }
}

// Two jets of one length from one cover read the same, so the screen couldn't tell them apart.
// village.tests has those.
fn has_jet(session: Session, cover: Size, length: Int) -> Bool {
  session.job.seen.any(it => it.point == cover and it.jet == length)
}

fn jet_from_a_card(edit session: Session) {
  cover = session.dice.choice(model.covers.filter(it => session.job.reach(it) > 0)) else return
  length = 1 + session.dice.below(session.job.hose)
  if has_jet(session, cover, length) { return }
  jet(session.tab, name(cover), "{length}")
  session.change_model(job => job.miss(cover, length))
  screen.expect_card(session.tab, session.job, cover)
  session.tab.click("Close {name(cover)}")
}

const depths: List<(Text, Int?)> = [
  ("Any", none), ("Any", none), ("Up to 4.0 m", 400), ("Up to 3.0 m", 300), ("Up to 1.5 m", 150),
]

fn change_the_kit(edit session: Session) {
  match session.dice.below(6) {
    0 => {
      (label, limit_cm) = session.one_of(depths)
      session.set_deepest(label, limit_cm)
    }
    1 => session.set_traffic(session.one_of([0, 1, 2, 2]))
    2 => session.switch_private_land()
    3 => session.slide_hose(session.dice.below(151))
    else => {
      limit = if session.dice.below(8) == 0 { 1000 } else { 60 }
      session.type_hose(session.dice.below(limit))
    }
  }
}

fn move_at_random(edit session: Session, edit blocked: Size, has_jets: Bool) {
  flooded = model.properties.filter(it => way_out(it).has(blocked))
  match session.dice.below(if has_jets { 26 } else { 20 }) {
    0 => blocked = take_a_call(edit session)
    1 => session.reload()
    2 => session.press(Seen { point: session.one_of(model.properties), is_backing_up: true })
    3 => {
      cover = session.one_of(model.covers)
      session.press(Seen { point: cover, is_backing_up: session.dice.below(2) == 0 })
    }
    4..=5 => session.press(truth(blocked, session.one_of(flooded)))
    6..=9 => session.press(truth(blocked, session.one_of(model.covers)))
    10..=15 => do_as_asked(edit session, blocked, has_jets)
    16..=19 => change_the_kit(edit session)
    else => jet_from_a_card(edit session)
  }
}

// A session takes seconds in Chromium, so there are just a few. To search further, add seeds.
test "the page agrees with a plain model after every step, with jets and without" {
  set_time_limit(120s)
  seed = each(0..14)
  has_jets = seed >= 8
  var session = Session(seed)
  var blocked = take_a_call(edit session)
  for _ in 0..20 {
    move_at_random(edit session, edit blocked, has_jets)
    screen.expect_to_show(session.tab, session.job)
  }
}

// Opens no card, the advised cover's or another's, and may type any length in it.
fn open_a_card(edit session: Session, advised: Size) -> Size? {
  cover = match session.dice.below(5) {
    0 => {
      session.tab.press("escape")
      return none
    }
    1 => session.one_of(session.job.shortlist())
    else => advised
  }

  wait(1s)
  choose(session.tab, name(cover))
  if session.dice.below(4) > 0 {
    session.tab.type("Paid out", "{session.dice.below(session.job.hose + 10)}")
  }

  cover
}

// Presses either card's "Met nothing". The length that counts is read from the screen.
fn jet_by_either_button(edit session: Session, advised: Size) {
  opened = open_a_card(edit session, advised)
  (card, cover) = match opened {
    some(own) if session.dice.below(3) == 0 => (Card.own, own)
    else => (Card.green, advised)
  }

  tab = session.tab
  screen.expect_each_way(tab, session.job)
  (reports, length) = (session.job.seen.size, screen.jet_length(tab, session.job, cover))
  session.change_model(job => job.miss(cover, length))
  wait(1s)
  press_on(tab, card, "Met nothing")

  expect report_count(tab) == session.job.seen.size
  is_refused = session.job.seen.size == reports
  expect refusals(tab).count(it => it.0 == card) == if is_refused { 1 } else { 0 }
  if opened == cover { expect tab.count(css("[role=alert].danger")) <= 1 }
  screen.expect_verdict(tab, session.job)
}

test "whichever button records a jet, it has the length that's shown for its cover" {
  set_time_limit(120s)
  var session = Session(each(14..17))
  var blocked = take_a_call(edit session)
  for _ in 0..24 {
    match screen.advised(session.tab) {
      none => blocked = take_a_call(edit session)
      some(_) if asks_for_a_look(session.tab) => answer_the_look(edit session, blocked)
      some(advised) => jet_by_either_button(edit session, advised)
    }
  }
}

fn report(edit session: Session, backing_up: [Str], running_freely: [Str]) {
  for site in backing_up {
    session.press(Seen { point: model.named(site), is_backing_up: true })
  }

  for site in running_freely {
    session.press(Seen { point: model.named(site), is_backing_up: false })
  }
}

// The sentence shows that this is the screen that was meant, and the model checks all of it.
fn expect_with_hose(edit session: Session, hose: Int, sentence: Str) {
  session.type_hose(hose)
  expect session.tab.has_text(css(".panel"), sentence)
  screen.expect_to_show(session.tab, session.job)
}

test "the page agrees with the model on the screens that chance may miss" {
  set_time_limit(120s)
  var session = Session(0)
  session.start_over()
  no_look_helps = "Looking under another listed cover wouldn't narrow it down."

  // That leaves the 43 m from M5 to M4, so two hoses meet from 22 m up.
  report(edit session, ["1 High Street", "Chip shop"], ["M4"])
  expect_with_hose(edit session, 21, no_look_helps)
  report(edit session, ["M5"], [])
  expect_with_hose(edit session, 0, "A 43 m hose would reach it all")
  expect_with_hose(edit session, 21, no_look_helps)
  expect_with_hose(edit session, 22, "reaches the rest.")
  expect_with_hose(edit session, 43, "43 m of hose reaches every suspect pipe")

  report(edit session, ["M12", "M22", "School"], ["M16", "M15", "M25", "M24"])
  expect_with_hose(edit session, 43, "In conflict in the same way")
  expect session.tab.count(css(".clash")) > 1
}
