// The browser has an Undo of its own for typing, with one history for all of the page's fields.
import test_tabs { BrowserTab, css }
import ./crew { orchard_road_job, pay_out, suspect_length }

with test_tabs

// Only Chromium has that Undo, and a test moves there once it measures something.
fn orchard_with_a_typed_hose() -> BrowserTab {
  tab = orchard_road_job()
  _ = tab.bounding_box("Hose length")
  tab.type("Hose length", "20")
  tab
}

fn figures(tab: BrowserTab) -> List<Text> {
  [suspect_length(tab), tab.texts(css("[role=tab]:last-child")).join(""), tab.value("Hose length")]
}

test "after a typed jet, the keys undo and redo reports, and leave the hose alone" {
  tab = orchard_with_a_typed_hose()
  pay_out(tab, "M12", "10")
  tab.press("enter")
  expect figures(tab) == ["90 m", "Reports (4)", "20"]
  for _ in 0..3 {
    tab.press("ctrl+z")
    expect figures(tab) == ["110 m", "Reports (3)", "20"] and tab.value("Paid out") == "10"
  }

  tab.press("ctrl+shift+z")
  expect figures(tab) == ["90 m", "Reports (4)", "20"]
  tab.reload()
  expect figures(tab) == ["90 m", "Reports (4)", "20"]
}

// That leaves nothing in reach, so the field is disabled while it has the cursor.
test "a typed jet of the whole hose can be undone too" {
  tab = orchard_with_a_typed_hose()
  pay_out(tab, "M12", "20")
  tab.press("enter")
  expect suspect_length(tab) == "70 m" and tab.is_disabled("Paid out")
  for _ in 0..3 { tab.press("ctrl+z") }
  expect figures(tab) == ["110 m", "Reports (3)", "20"]
}

test "once the crew types there again, the keys undo only that field's typing" {
  tab = orchard_with_a_typed_hose()
  pay_out(tab, "M12", "10")
  tab.press("enter")
  tab.type("Paid out", "7")
  tab.press("ctrl+z")
  expect tab.value("Paid out") != "7"
  for _ in 0..6 { tab.press("ctrl+z") }
  expect figures(tab) == ["90 m", "Reports (4)", "20"] and tab.is_focused("Paid out")
}

test "the keys still undo typing in the hose's own field" {
  tab = orchard_with_a_typed_hose()
  for _ in 0..2 { tab.press("ctrl+z") }
  expect tab.value("Hose length") == "40"
  for _ in 0..2 { tab.press("ctrl+shift+z") }
  expect tab.value("Hose length") == "20"
}
