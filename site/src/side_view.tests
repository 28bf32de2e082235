import test_tabs { css }
import ./crew { choose, jet, new_job, orchard_after_a_miss, orchard_road_job, record, tick }

with test_tabs

test "the side view runs from the first backup to the station" {
  tab = orchard_road_job()
  expect tab.texts(css(".shaft text")) == ["M16", "M15", "M13", "M12", "M4", "M3", "M2", "M1"]
  expect tab.texts(css(".shaft.full text")) == ["M16", "M15", "M13"]
  expect tab.texts(css(".caption")) == ["From the side: 305 m"]
  expect tab.count(css(".run[data-state=suspect]")) == 5

  // M4 is 156 m along and 3.4 m deep, and the next junction is 177 m along and 3.6 m deep.
  expect tab.count(css(".run[data-state=suspect][d='M510 98L573 102']")) == 1
}

test "the side view brackets what the hose reaches" {
  tab = orchard_road_job()
  expect tab.texts(css(".reached text")) == ["40 m in reach of M3"]

  // From M4, that's from 116 m along to 196 m.
  choose(tab, "M4")
  expect tab.texts(css(".reached text")) == ["80 m in reach of M4"]
  expect tab.attribute(css(".reached path"), "d") == "M391 126V131H630V126"
  choose(tab, "M26")
  expect tab.texts(css(".reached text")) == ["7 m in reach of M26"]
}

test "there's no side view until something backs up" {
  expect new_job().count(css(".side-view")) == 0
}

test "the side view starts at a backup even if a free cover was ticked first" {
  tab = new_job()
  record(tab, "M7", "Running freely")
  tick(tab, ["School"])
  expect tab.texts(css(".shaft text")) == ["M27", "M26", "M3", "M2", "M1"]
}

// M4 is 156 m along, so the jet went from 199 m back to 159 m, at just under 3 units to the metre.
test "the side view draws the jetted metres apart from the suspect ones" {
  tab = orchard_after_a_miss()
  expect tab.attribute(css(".side-view .jetted"), "d") == "M573 102L639 105M519 99L573 102"
  expect tab.count(css(".run[data-state=suspect]")) == 4
  expect tab.count(css(".run[data-state=suspect][d='M510 98L519 99']")) == 1
}

// M12 is 127 m along, so the hose reaches from 89 to 117 m, and from 137 to 167 m.
test "the side view's brackets leave out the jetted metres" {
  tab = orchard_road_job()
  jet(tab, "M12", "10")
  expect tab.texts(css(".reached text")) == ["58 m in reach of M12"]
  expect tab.count(css(".reached path")) == 2
  expect tab.count(css(".reached :is([d='M310 126V131H394V126'], [d='M454 126V131H543V126'])")) == 2
}

test "a jet on another branch isn't in the side view" {
  tab = orchard_after_a_miss()
  tick(tab, ["4 Pippin Close", "6 Orchard Road", "School"])
  expect tab.attribute(css(".side-view .jetted"), "d") == ""
}
