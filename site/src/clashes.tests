import test_tabs { css }
import ./crew { draws, new_job, record, tick, verdict }

with test_tabs

test "a conflict names its reports, and leaves out those that have no part in it" {
  tab = new_job()
  record(tab, "M4", "Running freely")
  record(tab, "M19", "Running freely")
  tick(tab, ["Chip shop", "School"])
  expect verdict(tab) == [
    "No single blockage explains this",
    "Check these again. If they all hold, there's more than one fault.",
  ]
  expect tab.texts(css(".clash p")) == [
    "Chip shop and School are backing up, so the blockage is downstream of both. But M4 runs freely through all of those pipes.",
  ]
}

test "taking back one of the reports in conflict brings the suspects back" {
  tab = new_job()
  record(tab, "M1", "Running freely")
  tick(tab, ["Brewery", "Taproom", "School"])
  record(tab, "M2", "Running freely")
  expect tab.texts(css(".clash li > div")) == [
    "Taproom backing up",
    "School backing up Without this one, the rest agree.",
    "M2 running freely Without this one, the rest agree.",
  ]
  expect tab.is_visible("In conflict in the same way: Brewery.")
  expect tab.count(css(".alarm")) == 4 and tab.count(css("[data-name=M2] .alarm")) == 1
  expect draws(tab, "suspect", []) and draws(tab, "disputed", ["M2", "M1"])

  tab.click("Take back School")
  expect draws(tab, "suspect", ["M20", "M19"]) and tab.count(css(".alarm")) == 0
}

test "a cover can't run freely into one that's backing up" {
  tab = new_job()
  record(tab, "M12", "Backing up")
  record(tab, "M15", "Running freely")
  expect tab.texts(css(".clash p")) == [
    "M12 is backing up, so the blockage is downstream of it. But M15 runs freely through all of those pipes.",
  ]
}

test "two conflicts are both named" {
  tab = new_job()
  for cover in ["M12", "M22"] { record(tab, cover, "Backing up") }
  for cover in ["M15", "M25"] { record(tab, cover, "Running freely") }
  expect tab.count(css(".clash")) == 2
  expect tab.texts(css(".clash b")) == ["M22", "M25", "M12", "M15"]
}

test "a further report doesn't hide those that were in conflict before it" {
  tab = new_job()
  tick(tab, ["School", "Chip shop"])
  for cover in ["M4", "M19"] { record(tab, cover, "Running freely") }
  expect tab.texts(css(".clash b")) == ["School", "Chip shop", "M4"]

  // M3 and M4 clash by themselves, but the two properties can no more be explained than before.
  record(tab, "M3", "Backing up")
  expect tab.texts(css(".clash b")) == ["M4", "M3"]
  expect verdict(tab).has("Also in conflict: School, Chip shop.")
  expect tab.count(css(".alarm")) == 4 and tab.count(css("[aria-label=School] .alarm")) == 1
}
