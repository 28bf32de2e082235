import test_tabs { css }
import ./crew { listed, new_job, open_card, orchard_road_job, record, row, rows, tick }

with test_tabs

// M15 is 36 m from M13, M14 is 37 m from it, M17 is 32 m from M12, and M26 is 33 m from M3. M5 is
// 43 m from M4, and M2 is 41 m from M3, so a 40 m hose stops short from those two.
test "the shortlist has each cover in reach, with figures that were worked out by hand" {
  tab = orchard_road_job()
  expect rows(tab) == [
    "M4 High Street Main road 80 m On it 3.4 m",
    "M12 Orchard Road Quiet road 78 m On it 2.8 m",
    "M13 Orchard Road Quiet road 40 m On it 2.3 m",
    "M3 High Street Main road, running freely 40 m On it 3.8 m",
    "M17 Tanners Yard No traffic, private land 16 m 32 m 1.6 m",
    "M26 School Lane Quiet road 7 m 33 m 2.6 m",
    "M15 Pippin Close Quiet road 4 m 36 m 1.7 m",
    "M14 Orchard Road Quiet road 3 m 37 m 1.5 m",
  ]

  expect tab.attribute(css("tr:has([aria-label='Show M4']) .gauge div"), "style") == "width: 72%;"

  tab.type("Hose length", "100")
  expect row(tab, "M4") == "M4 High Street Main road All 110 m On it 3.4 m"
}

test "each filter takes its covers off the list and the map, and says why" {
  tab = orchard_road_job()
  tab.type("Traffic", "Quiet or none")
  expect listed(tab) == ["M12", "M13", "M3", "M17", "M26", "M15", "M14"]
  tab.click("Allow private land")
  tab.type("Deepest", "Up to 2.5 m")
  expect listed(tab) == ["M13", "M3", "M15", "M14"]
  expect tab.count(css(".cover.listed")) == 4 and tab.count(css(".listed[data-name=M15]")) == 1
  expect tab.texts(css(".filtered-out")) == [
    "In reach but filtered out: M4 (3.4 m deep, main road), M12 (2.8 m deep), M17 (private land), M26 (2.6 m deep)",
  ]

  tab.reload()
  expect listed(tab) == ["M13", "M3", "M15", "M14"]
  tab.type("Traffic", "None")
  expect listed(tab) == ["M3"]

  // M3 stays only while it's up.
  record(tab, "M3", "Running freely")
  expect tab.is_visible("No cover in reach passes the filters.")
  tab.click("Undo")
  tab.type("Traffic", "Any")
  tab.type("Deepest", "Any")
  tab.click("Allow private land")
  expect listed(tab).size == 8 and tab.count(css(".filtered-out")) == 0
}

test "a cover is listed from the first metre that its hose gets into a suspect pipe" {
  tab = orchard_road_job()
  tab.type("Hose length", "43")
  expect listed(tab).has("M2") and not listed(tab).has("M5")
  tab.type("Slide the hose length", "44")
  expect listed(tab).has("M5") and tab.value("Hose length") == "44"
  tab.type("Hose length", "0")
  expect tab.is_visible("A 0 m hose doesn't reach a suspect pipe from any cover.")
}

test "the shortlist tightens with each new report" {
  tab = orchard_road_job()
  record(tab, "M4", "Running freely")
  expect listed(tab) == ["M12", "M13", "M4", "M17", "M15", "M14"]
  record(tab, "M12", "Backing up")
  expect listed(tab) == ["M12", "M4", "M17", "M13"]
}

test "the shortlist can be sorted, and a row opens its cover" {
  tab = orchard_road_job()
  tab.click(css("th button", text: "Depth"))
  expect listed(tab) == ["M14", "M17", "M15", "M13", "M26", "M12", "M4", "M3"]
  tab.click("Show M17")
  expect open_card(tab) == "M17"
}

test "an empty shortlist says why" {
  tab = new_job()
  expect tab.is_visible("Covers are listed here once something is backing up.")
  tick(tab, ["School", "Brewery"])
  record(tab, "M2", "Running freely")
  expect tab.is_visible("There's no shortlist while the reports conflict.")
}
