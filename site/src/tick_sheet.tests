import test_tabs { css }
import ./crew { draws, new_job }

with test_tabs

test "the sheet has every property once, and every cover both ways" {
  tab = new_job()
  tab.click("Tick sheet")
  expect tab.count(css(".ticks button")) == 48 + 2 * 27
}

test "the sheet's ticks are the map's" {
  tab = new_job()
  tab.click("Tick sheet")
  tab.click("Taproom backing up")
  tab.click("M20 backing up")
  tab.click("M2 running freely")

  // The pipes are 27 and 31 m long, and M1 and M21 are 36 and 32 m from them.
  expect tab.texts(css(".tick-sheet header p")) == ["58 m suspect, 5 covers listed"]
  tab.click("M21 running freely")
  expect tab.is_visible("These reports conflict.")
  tab.click("M21 backing up")
  expect tab.attribute("M21 running freely", "aria-pressed") == "false"
  tab.click("Done")
  expect tab.is_checked("Taproom") and draws(tab, "suspect", ["M20", "M19"])
}
