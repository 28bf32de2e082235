import test_tabs { open_tab }
import ./crew { choose, load_example, logged_sites, new_job, open_card, open_saved_job, record, suspect_length, tick, verdict }

with test_tabs

test "the first visit opens on an example, and says so until it's changed" {
  tab = open_tab("/")
  expect tab.is_visible("Example: Two calls from the orchard") and suspect_length(tab) == "110 m"
  expect tab.is_disabled("Undo") and tab.is_disabled("Redo")
  tick(tab, ["School"])
  expect tab.is_visible("Nether Soaking, two in the morning")
}

test "a new job keeps the hose, and one Undo brings the old job back" {
  tab = open_tab("/")
  tab.type("Hose length", "60")
  choose(tab, "M4")
  tab.click("New job")
  tab.click("New job")
  expect verdict(tab)[0] == "Who is backing up?" and open_card(tab) is none
  expect tab.value("Hose length") == "60"
  tab.click("Undo")
  expect suspect_length(tab) == "110 m" and tab.is_disabled("Undo")
}

test "the keys undo and redo, and close the card" {
  tab = open_tab("/")
  record(tab, "M4", "Running freely")
  tab.press("ctrl+z")
  expect suspect_length(tab) == "110 m"
  tab.press("ctrl+shift+z")
  expect suspect_length(tab) == "67 m"
  choose(tab, "M4")
  tab.press("escape")
  expect open_card(tab) is none
}

test "Undo can't erase another tab's tick" {
  set_time_limit(120s)
  first = new_job()
  tick(first, ["School"])
  tick(open_tab("/"), ["Brewery"])
  expect first.is_checked("Brewery") and first.is_disabled("Undo")
}

test "each example shows what its title says" {
  tab = open_tab("/")
  for (title, expected) in [
    (
      "One house at the top of the hill",
      "That's 14 pipes, from 3 Glebe Close down to the pumping station.",
    ),
    ("Weir Walk is flooding", "That's 4 pipes, from M24 down to M5."),
    ("Reports that don't add up", "No single blockage explains this"),
  ] {
    load_example(tab, title)
    expect verdict(tab).has(expected)
  }
}

test "a saved job that can't be read gives way to the example" {
  tab = open_saved_job(`{"ticks": {"School": "backing_up"}, "hose": -4}`)
  expect suspect_length(tab) == "110 m" and tab.value("Hose length") == "40"
}

test "an example that only changes the reports' order is a step to undo" {
  tab = open_tab("/")
  tab.click("Reports (3)")
  for key in ["space", "enter"] { tab.press_in("4 Pippin Close", key) }
  load_example(tab, "Two calls from the orchard")
  expect logged_sites(tab) == ["4 Pippin Close", "6 Orchard Road", "M3"]
  tab.click("Undo")
  expect logged_sites(tab) == ["6 Orchard Road", "M3", "4 Pippin Close"]
}

// A tab that's frozen, as a phone's are in the background, isn't told of another's saves.
test "a tab that missed another's work doesn't save over it" {
  theirs = `{"ticks": {"School": "backing_up"}, "filters": {"deepest_cm": 150}}`
  tab = open_tab("/")
  tick(tab, ["Brewery"])
  tab.store(:local, "job", theirs, is_heard: false)
  tab.click(each("Undo", "Allow private land"))
  expect tab.is_checked("School") and tab.value("Deepest") == "150"
}
