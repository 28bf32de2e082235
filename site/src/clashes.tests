import test_tabs { css }
import ./crew { draws, meet_nothing, new_job, orchard_after_a_miss, record, tick, verdict }

with test_tabs

test "a conflict names its reports, and leaves out those that have no part in it" {
  tab = new_job()
  record(tab, "M4", "Running freely")
  record(tab, "M19", "Running freely")
  tick(tab, ["Chip shop", "School"])
  expect verdict(tab) == [
    "No single blockage explains this",
    "Check these again. If they all hold, there's more than one fault.",
  ]
  expect tab.texts(css(".clash p")) == [
    "Chip shop and School are backing up, so the blockage is downstream of both. But M4 runs freely through all of those pipes.",
  ]
}

test "taking back one of the reports in conflict brings the suspects back" {
  tab = new_job()
  record(tab, "M1", "Running freely")
  tick(tab, ["Brewery", "Taproom", "School"])
  record(tab, "M2", "Running freely")
  expect tab.texts(css(".clash li > div")) == [
    "Taproom backing up",
    "School backing up Without this one, the rest agree.",
    "M2 running freely Without this one, the rest agree.",
  ]
  expect tab.is_visible("In conflict in the same way: Brewery.")
  expect tab.count(css(".alarm")) == 4 and tab.count(css("[data-name=M2] .alarm")) == 1
  expect draws(tab, "suspect", []) and draws(tab, "disputed", ["M2", "M1"])

  tab.click("Take back School")
  expect draws(tab, "suspect", ["M20", "M19"]) and tab.count(css(".alarm")) == 0
}

test "a cover can't run freely into one that's backing up" {
  tab = new_job()
  record(tab, "M12", "Backing up")
  record(tab, "M15", "Running freely")
  expect tab.texts(css(".clash p")) == [
    "M12 is backing up, so the blockage is downstream of it. But M15 runs freely through all of those pipes.",
  ]
}

test "two conflicts are both named" {
  tab = new_job()
  for cover in ["M12", "M22"] { record(tab, cover, "Backing up") }
  for cover in ["M15", "M25"] { record(tab, cover, "Running freely") }
  expect tab.count(css(".clash")) == 2
  expect tab.texts(css(".clash b")) == ["M22", "M25", "M12", "M15"]
}

test "a further report doesn't hide those that were in conflict before it" {
  tab = new_job()
  tick(tab, ["School", "Chip shop"])
  for cover in ["M4", "M19"] { record(tab, cover, "Running freely") }
  expect tab.texts(css(".clash b")) == ["School", "Chip shop", "M4"]

  // M3 and M4 clash by themselves, but the two properties can no more be explained than before.
  record(tab, "M3", "Backing up")
  expect tab.texts(css(".clash b")) == ["M4", "M3"]
  expect verdict(tab).has("Also in conflict: School, Chip shop.")
  expect tab.count(css(".alarm")) == 4 and tab.count(css("[aria-label=School] .alarm")) == 1
}

test "jets that leave no metre are named in the conflict, and can be taken back" {
  tab = orchard_after_a_miss()
  meet_nothing(tab)
  expect verdict(tab)[0] == "No single blockage explains this"
  expect tab.texts(css(".clash p")) == [
    "4 Pippin Close and 6 Orchard Road are backing up, so the blockage is downstream of both. But M3 runs freely through some of those pipes, and the 40 m jet from M3 and the 40 m jet from M12 went through the rest.",
    "The hose may have taken another branch, or passed through a soft blockage.",
  ]
  expect tab.texts(css(".clash li > div")) == [
    "4 Pippin Close backing up Without this one, the rest agree.",
    "6 Orchard Road backing up Without this one, the rest agree.",
    "M3 running freely Without this one, the rest agree.",
    "M3 jet of 40 m met nothing Without this one, the rest agree.",
    "M12 jet of 40 m met nothing Without this one, the rest agree.",
  ]
  expect draws(tab, "disputed", ["M3", "J1", "M2", "M1"])

  tab.click("Take back the 40 m jet from M3")
  expect verdict(tab)
    == ["40 m of pipe could hold the blockage", "That's 2 pipes, from 3 m below M4 down to M3."]
}

test "a jet can clash with a backup alone, and a clash of ticks doesn't hide it" {
  tab = new_job()
  record(tab, "M1", "Backing up")
  tab.press("escape")
  meet_nothing(tab)
  expect tab.texts(css(".clash p")) == [
    "M1 is backing up, so the blockage is downstream of it. But the 40 m jet from M1 went through all of those pipes.",
    why_a_jet_misses,
  ]

  record(tab, "M2", "Running freely")
  expect tab.texts(css(".clash p")) == [
    "M1 is backing up, so the blockage is downstream of it. But M2 runs freely through all of those pipes.",
  ]
  expect verdict(tab)[1..3] == ["Also in conflict: the 40 m jet from M1.", why_a_jet_misses]
}
