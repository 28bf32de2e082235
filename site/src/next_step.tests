import test_tabs { css }
import ./crew { new_job, orchard_road_job, record, step, suspect_length, tick }

with test_tabs

test "a look narrows the suspects to the length that its button says" {
  tab = orchard_road_job()

  // That's just too short for the hoses from M3 and M12 to meet.
  tab.type("Hose length", "35")
  expect step(tab)[0] == "Lift M4 and look" and tab.count(css(".advised[data-name=M4]")) == 1
  expect tab.texts(css(".outcomes button"))
    == ["It's running freely leaves 67 m", "It's backing up leaves 43 m"]
  tab.click("M4 is running freely")
  expect suspect_length(tab) == "67 m"
  tab.type("Hose length", "40")
  expect step(tab) == ["Lift M12 and jet", "38 m of hose reaches every suspect pipe from here."]
}

test "a pipe that's longer than the hose takes two covers, or a longer hose" {
  tab = orchard_road_job()
  record(tab, "M4", "Backing up")
  expect step(tab) == [
    "Jet from M4, which is already up",
    "The hose reaches 40 of the 43 m from here. If that doesn't clear it, M3 reaches the rest.",
    "A 43 m hose would reach it all from M4.",
  ]

  tab.type("Hose length", "43")
  expect step(tab)[0] == "Jet from M3, which is already up"
}

test "with nothing in reach, the page says what hose would do from an allowed cover" {
  tab = new_job()
  tab.type("Traffic", "None")
  tab.click("Allow private land")

  // These are the orchard's reports, but M3's comes after the filters have ruled it out.
  tick(tab, ["4 Pippin Close", "6 Orchard Road"])
  record(tab, "M3", "Running freely")

  // M5 is 43 m from M4, which is 67 m from M13.
  expect step(tab) == []
  expect tab.is_visible("A 110 m hose would reach it all from M5.")
}

test "there's no advice while the reports conflict" {
  tab = orchard_road_job()
  record(tab, "M13", "Running freely")
  expect step(tab) == [] and tab.count(css(".laid-hose, .listed")) == 0
}

// M3 is up already, and it's 72 m from M12, so a 40 m hose from each leaves no gap. M12's also gets
// through the 38 m above it.
test "one lift isn't spent on a look when it would finish the job" {
  expect step(orchard_road_job())[..2] == [
    "Jet from M3, which is already up",
    "The hose reaches 40 of the 110 m from here. If that doesn't clear it, M12 reaches the rest.",
  ]
}

// The suspect is the 43 m pipe from M5 down to M4, and only M4 is up.
test "no cover is lifted to do just what one that's up would do" {
  tab = new_job()
  tick(tab, ["1 High Street", "Chip shop"])
  record(tab, "M4", "Running freely")
  tab.type("Hose length", "20")
  expect step(tab) == [
    "Jet from M4, which is already up",
    "The hose reaches 20 of the 43 m from here. Looking under another listed cover wouldn't narrow it down.",
    "A 43 m hose would reach it all from M4.",
  ]
}
