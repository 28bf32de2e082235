import test_tabs { BrowserTab, css }
import ./crew { choose, orchard_road_job, tick }

with test_tabs

fn practising() -> BrowserTab {
  tab = orchard_road_job()
  tab.click("Practice")
  tab
}

fn tally(tab: BrowserTab) -> List<Text> { tab.texts(css(".tally")) }

test "following the advice clears the blockage, and the next call starts afresh" {
  tab = practising()
  tab.type("Hose length", "60")
  for _ in 0..5 {
    if not tab.has_text(css(".next-step h2"), "and look") { break }
    tab.click(css(".next-step .drill-buttons button:first-child"))
  }

  tab.click(css(".next-step .drill-buttons button:last-child"))
  lifted = tab.count(css(".cover[data-flow]")).with_noun("cover", "covers")
  expect tab.texts(css(".cleared h2")) == ["Cleared, with {lifted} lifted"]
  expect tab.count(css(".burst")) == 1 and tab.count(css(".pipe[data-state=backed_up]")) == 0

  tab.click("Take another call")
  expect tally(tab) == ["0 covers lifted"] and tab.count(css(".burst")) == 0
  expect tab.count(css(".property[aria-checked=true]")) > 0
}

test "a jet that misses still costs a lift, but only once" {
  tab = practising()
  tab.type("Hose length", "0")
  choose(tab, "M25")
  for _ in 0..2 { tab.click("Jet from M25") }
  expect tab.has_text(css(".toasts"), "The hose from M25 met nothing.")
  expect tally(tab) == ["1 cover lifted"]
}

test "nothing that's done in practice changes the real job" {
  tab = orchard_road_job()
  tab.click("M4 is running freely")
  tab.click("Practice")
  tick(tab, ["School"])
  expect tab.has_text(css(".toasts"), "Nobody answers the door")
  tab.press("ctrl+z")
  choose(tab, "M12")
  tab.click(css(".cover-card button", text: "Look under M12"))
  tab.click(css("[role=tab]:last-child"))
  expect tab.is_disabled("Remove M12")

  tab.click("Back to the job")
  expect tab.texts(css(".log b")) == ["4 Pippin Close", "6 Orchard Road", "M3", "M4"]
}

test "Redo waits until practice is over" {
  tab = orchard_road_job()
  tab.click("New job")
  tab.click("Undo")
  tab.click("Practice")
  tab.press("ctrl+shift+z")
  tab.click("Back to the job")
  expect tab.is_checked("4 Pippin Close")
  tab.press("ctrl+shift+z")
  expect not tab.is_checked("4 Pippin Close")
}
