// Ctrl+Z, Ctrl+Shift+Z and Escape, on the page, on the tick sheet and in the text fields.
import test_tabs { BrowserTab, css, open_tab }
import ./crew {
  choose, new_job, open_card, orchard_after_a_miss, orchard_road_job, pay_out, press_on, record,
  report_count, suspect_length,
}
import ./model
import ./session { Session }

with test_tabs

test "the keys undo and redo, and close the card" {
  tab = open_tab("/")
  record(tab, "M4", "Running freely")
  tab.press("ctrl+z")
  expect suspect_length(tab) == "110 m"
  tab.press("ctrl+shift+z")
  expect suspect_length(tab) == "67 m"
  choose(tab, "M4")
  tab.press("escape")
  expect open_card(tab) is none
}

test "the keys undo and redo on the sheet, and Escape closes only the sheet" {
  tab = new_job()
  choose(tab, "M4")
  tab.click("Tick sheet")
  tab.click("School backing up")
  tab.press("ctrl+z")
  expect tab.attribute("School backing up", "aria-pressed") == "false"
  tab.press("ctrl+shift+z")
  expect tab.attribute("School backing up", "aria-pressed") == "true"

  expect tab.count(css(".tick-sheet")) == 1
  tab.press("escape")
  expect tab.count(css(".tick-sheet")) == 0 and open_card(tab) == "M4"
}

test "the keys undo and redo a jet on the sheet, and its count follows" {
  tab = orchard_after_a_miss()
  tab.click("Tick sheet")
  status = css(".tick-sheet header p")
  expect tab.texts(status) == ["70 m suspect, 6 covers listed"]
  tab.press("ctrl+z")
  expect tab.texts(status) == ["110 m suspect, 8 covers listed"]
  tab.press("ctrl+shift+z")
  expect tab.texts(status) == ["70 m suspect, 6 covers listed"]
}

// The browser has an Undo of its own for typing, with one history for all of the page's fields.
// Only Chromium has that, and a test moves there once it measures something.
fn type_a_hose_in_chromium(tab: BrowserTab) {
  _ = tab.bounding_box("Hose length")
  tab.type("Hose length", "20")
}

fn orchard_with_a_typed_hose() -> BrowserTab {
  tab = orchard_road_job()
  type_a_hose_in_chromium(tab)
  tab
}

fn suspects_reports_and_hose(tab: BrowserTab) -> (Text, Int?, Text) {
  (suspect_length(tab), report_count(tab), tab.value("Hose length"))
}

test "after a typed jet, the keys undo and redo reports, and leave the hose alone" {
  tab = orchard_with_a_typed_hose()
  pay_out(tab, "M12", "10")
  tab.press("enter")
  expect suspects_reports_and_hose(tab) == ("90 m", 4, "20")
  for _ in 0..3 {
    tab.press("ctrl+z")
    expect suspects_reports_and_hose(tab) == ("110 m", 3, "20") and tab.value("Paid out") == "10"
  }

  tab.press("ctrl+shift+z")
  expect suspects_reports_and_hose(tab) == ("90 m", 4, "20")
  tab.reload()
  expect suspects_reports_and_hose(tab) == ("90 m", 4, "20")
}

// That leaves nothing in reach, so the field is disabled while it has the cursor.
test "a typed jet of the whole hose can be undone too" {
  tab = orchard_with_a_typed_hose()
  pay_out(tab, "M12", "20")
  tab.press("enter")
  expect suspect_length(tab) == "70 m" and tab.is_disabled("Paid out")
  for _ in 0..3 { tab.press("ctrl+z") }
  expect suspects_reports_and_hose(tab) == ("110 m", 3, "20")
}

test "after a typed jet, the keys work on the reports in another cover's Paid out too" {
  tab = orchard_road_job()
  pay_out(tab, "M12", "10")
  tab.press("enter")
  expect suspect_length(tab) == "90 m"
  choose(tab, "M4")
  tab.click("Paid out")
  expect tab.value("Paid out") == "40"
  for (keys, left) in [("ctrl+z", "110 m"), ("ctrl+shift+z", "90 m")] {
    tab.press(keys)
    expect suspect_length(tab) == left
    expect tab.value("Hose length") == "40" and tab.value("Paid out") == "40"
  }
}

test "once the crew types there again, the keys undo only that field's typing" {
  tab = orchard_with_a_typed_hose()
  pay_out(tab, "M12", "10")
  tab.press("enter")
  tab.type("Paid out", "7")
  tab.press("ctrl+z")
  expect tab.value("Paid out") != "7"
  for _ in 0..6 { tab.press("ctrl+z") }
  expect suspects_reports_and_hose(tab) == ("90 m", 4, "20") and tab.is_focused("Paid out")
}

test "the hose's typing can be undone and redone, but only from its own field" {
  tab = orchard_with_a_typed_hose()
  for _ in 0..2 { tab.press("ctrl+z") }
  expect tab.value("Hose length") == "40"
  tab.press_in("Traffic", "ctrl+y")
  expect tab.value("Hose length") == "40"
  tab.focus("Hose length")
  for _ in 0..2 { tab.press("ctrl+shift+z") }
  expect tab.value("Hose length") == "20"
}

// Returns whether it was recorded. Each of these lengths is short enough to leave more in reach,
// though it may have been jetted.
fn type_a_jet(edit session: Session) -> Bool {
  (cover, metres) = (session.one_of(["M12", "M3"]), 1 + session.dice.below(15))
  pay_out(session.tab, cover, "{metres}")
  match session.dice.below(4) {
    0 => return false
    1 => press_on(session.tab, :own, "Met nothing")
    else => session.tab.press("enter")
  }

  before = session.job.seen.size
  session.change_model(job => job.miss(model.named(cover), metres))
  session.job.seen.size > before
}

fn press_and_check(edit session: Session, field: Str, keys: Str, is_typing: Bool) {
  tab = session.tab
  (hose, paid_out) = (tab.value("Hose length"), tab.value("Paid out"))
  match keys {
    "ctrl+z" if not is_typing => session.undo(field)
    "ctrl+shift+z" if not is_typing => session.redo(field)
    else => tab.press_in(field, keys)
  }

  expect report_count(tab) == session.job.seen.size and tab.is_focused(field)
  if field != "Hose length" { expect tab.value("Hose length") == hose }
  if field != "Paid out" or not is_typing { expect tab.value("Paid out") == paid_out }
}

test "wherever the cursor is, the keys change its own field or the reports, and nothing else" {
  set_time_limit(120s)
  var session = Session(each(0..2))
  type_a_hose_in_chromium(session.tab)
  for _ in 0..10 {
    session.type_hose(20 + session.dice.below(30))
    is_recorded = type_a_jet(edit session)
    if session.dice.below(3) == 0 { session.type_hose(20 + session.dice.below(30)) }

    field =
      session.one_of(["Paid out", "Paid out", "Paid out", "Hose length", "Traffic", "Boatyard"])
    is_typing = field == "Hose length" or (field == "Paid out" and not is_recorded)
    for _ in 0..5 {
      keys = session.one_of(["ctrl+z", "ctrl+z", "ctrl+z", "ctrl+shift+z", "ctrl+y"])
      press_and_check(edit session, field, keys, is_typing)
    }
  }
}
