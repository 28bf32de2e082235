import test_tabs { css }
import ./crew { choose, draws, new_job, open_card, orchard_after_a_miss }

with test_tabs

test "the sheet has every property once, and every cover both ways" {
  tab = new_job()
  tab.click("Tick sheet")
  expect tab.count(css(".ticks button")) == 48 + 2 * 27
}

test "the sheet's ticks are the map's" {
  tab = new_job()
  tab.click("Tick sheet")
  tab.click("Taproom backing up")
  tab.click("M20 backing up")
  tab.click("M2 running freely")

  // The pipes are 27 and 31 m long, and M1 and M21 are 36 and 32 m from them.
  expect tab.texts(css(".tick-sheet header p")) == ["58 m suspect, 5 covers listed"]
  tab.click("M21 running freely")
  expect tab.is_visible("These reports conflict.")
  tab.click("M21 backing up")
  expect tab.attribute("M21 running freely", "aria-pressed") == "false"
  tab.click("Done")
  expect tab.is_checked("Taproom") and draws(tab, "suspect", ["M20", "M19"])
}

test "the keys undo and redo on the sheet, and Escape closes only the sheet" {
  tab = new_job()
  choose(tab, "M4")
  tab.click("Tick sheet")
  tab.click("School backing up")
  tab.press("ctrl+z")
  expect tab.attribute("School backing up", "aria-pressed") == "false"
  tab.press("ctrl+shift+z")
  expect tab.attribute("School backing up", "aria-pressed") == "true"

  expect tab.count(css(".tick-sheet")) == 1
  tab.press("escape")
  expect tab.count(css(".tick-sheet")) == 0 and open_card(tab) == "M4"
}

test "the keys undo and redo a jet on the sheet, and its count follows" {
  tab = orchard_after_a_miss()
  tab.click("Tick sheet")
  status = css(".tick-sheet header p")
  expect tab.texts(status) == ["70 m suspect, 6 covers listed"]
  tab.press("ctrl+z")
  expect tab.texts(status) == ["110 m suspect, 8 covers listed"]
  tab.press("ctrl+shift+z")
  expect tab.texts(status) == ["70 m suspect, 6 covers listed"]
}
