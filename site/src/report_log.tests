import test_tabs { css }
import ./crew { new_job, orchard_road_job, record, tick }
import ./town

with test_tabs

// From M13, it's 110 m to M3 and 106 m more to the station. 4 Pippin Close is 89 m above M13.
test "the log shows how much pipe was left after each report" {
  tab = orchard_road_job()
  record(tab, "M14", "Running freely")
  tab.click("Reports (4)")
  expect tab.texts(css(".log .seen")) == [
    "4 Pippin Close backing up",
    "6 Orchard Road backing up",
    "M3 running freely",
    "M14 running freely",
  ]
  expect tab.texts(css(".log .left")) == ["305 m left", "216 m left", "110 m left", "Conflict"]
  expect tab.attribute(css(".log li:nth-child(3) i"), "style") == "width: 36%;"

  tab.click("Remove 6 Orchard Road")
  expect tab.texts(css(".log .left")) == ["305 m left", "199 m left", "89 m left"]
}

test "the log has words for when nothing is backing up" {
  tab = new_job()
  tab.click("Reports (0)")
  expect tab.is_visible("Nothing has been ticked yet.")
  record(tab, "M1", "Running freely")
  tick(tab, ["Boatyard"])
  expect tab.texts(css(".log .left")) == ["No backup yet", "27 m left"]
}

test "the page copes with everything ticked against everything else" {
  set_time_limit(120s)
  free = town.covers.map(cover => "\"{town.name(cover.point)}\": \"running_freely\"")
  backups = town.properties.map(point => "\"{town.name(point)}\": \"backing_up\"")
  tab = new_job()
  tab.store(:local, "job", "\{\"ticks\": \{{(free + backups).join(", ")}}}")
  tab.click("Reports (75)")
  expect tab.count(css(".log li")) == 75 and tab.is_visible("No single blockage explains this")
}
