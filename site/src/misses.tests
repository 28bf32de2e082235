// Recording a jet that met nothing, and what follows from it.
import test_tabs { css }
import ./crew {
  buttons, draws, jet, listed, load_example, log, longer_hose, meet_nothing, new_job,
  orchard_after_a_miss, orchard_road_job, reaches, record, row, step, suspect_length, tick, verdict,
}

with test_tabs

test "a miss rules out what the hose went through, and the card moves on" {
  tab = orchard_road_job()
  expect suspect_length(tab) == "110 m" and step(tab)[0] == "Jet from M3, which is already up"
  meet_nothing(tab)
  expect suspect_length(tab) == "70 m"
  expect verdict(tab)[1] == "That's 4 pipes, from M13 down to 3 m below M4."
  expect reaches(tab) == "M12 All 70 m, M4 43 m, M13 40 m, M17 16 m, M15 4 m, M14 3 m"
  expect step(tab) == ["Lift M12 and jet", "38 m of hose reaches every suspect pipe from here."]
  expect log(tab)[3..] == ["M3 jet of 40 m met nothing 70 m left"]

  tab.click("Undo")
  expect suspect_length(tab) == "110 m"
  tab.click("Redo")
  expect suspect_length(tab) == "70 m"
  tab.reload()
  expect suspect_length(tab) == "70 m"
}

// The pipe below M4 is 21 m long, from (508, 364) to (572, 369), so 3 m is a seventh of the way.
test "the map draws the jetted metres apart from the suspect ones, and has a key to them" {
  tab = orchard_after_a_miss()
  expect draws(tab, "suspect", ["M13", "J6", "M12", "M4"]) and draws(tab, "jetted", ["J2"])
  expect tab.attribute(css(".pipe[data-from=M4] .bore"), "d") == "M508.0 364.0L517.1 364.7"
  expect tab.attribute(css(".map .jetted"), "d")
    == "M572.0 369.0L636.0 378.0M517.1 364.7L572.0 369.0"
  expect tab.texts(css(".legend li:has(.jetted)")) == ["Jetted, met nothing"]
}

test "what a jet ruled out doesn't change with the hose" {
  tab = orchard_after_a_miss()
  tab.type("Hose length", "60")
  expect suspect_length(tab) == "70 m"
  expect row(tab, "M3") == "M3 High Street Main road, running freely 20 m 40 m 3.8 m"
  tab.type("Hose length", "20")
  expect suspect_length(tab) == "70 m"
  expect reaches(tab) == "M12 40 m, M4 23 m, M13 20 m"
}

test "a jet outlasts its cover's tick, and leaves the cover up" {
  tab = orchard_after_a_miss()
  tab.click("Reports (4)")
  tab.click("Remove M3")
  expect suspect_length(tab) == "176 m"
  expect verdict(tab)[1]
    == "That's 8 pipes, in 2 separate runs: from M13 down to 3 m below M4, and from M3 down to the pumping station."
  expect step(tab)[0] == "Look under M3, which is already up"
  expect buttons(tab, :green) == ["It's running freely leaves 70 m", "It's backing up leaves 106 m"]

  tab.click("M3 is backing up")
  expect log(tab)[2..] == ["M3 jet of 40 m met nothing 176 m left", "M3 backing up 106 m left"]
  expect tab.is_visible("Cover M3, backing up")
  tab.click("Remove the 40 m jet from M3")
  expect log(tab)[2..] == ["M3 backing up 106 m left"]
}

test "a cover that the filters rule out can still be jetted" {
  tab = orchard_road_job()
  tab.click("Allow private land")
  jet(tab, "M17", "33")
  expect suspect_length(tab) == "108 m"
}

test "misses use up the allowed covers, and then the page asks for a longer hose" {
  tab = new_job()
  tick(tab, ["1 School Lane"])
  record(tab, "M26", "Backing up")
  record(tab, "M19", "Running freely")
  tab.press("escape")
  tab.type("Traffic", "Quiet or none")
  expect step(tab)[0] == "Jet from M26, which is already up"
  expect step(tab)[1].starts_with("The hose reaches 40 of the 74 m from here.")
  meet_nothing(tab)
  expect step(tab)[0] == "Jet from M19, which is already up"
  expect step(tab)[1].starts_with("The hose reaches 9 of the 34 m from here.")
  meet_nothing(tab)
  expect suspect_length(tab) == "25 m" and listed(tab) == [] and step(tab) == []
  expect longer_hose(tab) == ["A 65 m hose would reach it all from M26."]
}

test "New job and an example clear the jets, and Undo brings them back" {
  tab = orchard_after_a_miss()
  expect tab.is_visible("Nether Soaking, two in the morning")
  tab.click("New job")
  expect log(tab) == []
  tab.click("Undo")
  expect log(tab).size == 4 and suspect_length(tab) == "70 m"
  load_example(tab, "Two calls from the orchard")
  expect log(tab).size == 3 and suspect_length(tab) == "110 m"
  tab.click("Undo")
  expect suspect_length(tab) == "70 m"
}

test "holding Enter on the green card records one jet" {
  tab = orchard_road_job()
  tab.focus("Met nothing")
  tab.key_down("enter")
  tab.key_repeat("enter")
  tab.key_up("enter")
  expect suspect_length(tab) == "70 m"
  tab.press("ctrl+z")
  expect suspect_length(tab) == "110 m"
}
