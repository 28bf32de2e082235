// A double click counts once. paid_out.tests has the button on a cover's own card.
import test_tabs { css }
import ./crew { log, logged_sites, new_job, orchard_road_job, suspect_length, tick }

with test_tabs

test "a double click doesn't answer for the next cover too" {
  tab = new_job()
  tick(tab, ["3 Glebe Close"])
  tab.double_click(css(".outcomes [data-flow=running_freely]"))
  expect tab.count(css(".cover[data-flow]")) == 1
}

test "a double click on the green card records one jet" {
  tab = orchard_road_job()
  tab.double_click("Met nothing")
  expect log(tab).size == 4 and suspect_length(tab) == "70 m"
}

test "a double click under Reports removes one report" {
  tab = orchard_road_job()
  tab.click("Reports (3)")
  tab.double_click("Remove 4 Pippin Close")
  expect logged_sites(tab) == ["6 Orchard Road", "M3"] and suspect_length(tab) == "162 m"
}
