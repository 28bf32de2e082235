import test_tabs
import ./crew { choose, jet, listed, log, orchard_road_job, refusals, report_count, row, suspect_length, verdict }

with test_tabs

test "a jet's length is refused unless it's from 1 to the hose's, and a fraction rounds down" {
  tab = orchard_road_job()
  for typed in ["0", "41", "", "far"] {
    jet(tab, "M12", typed)
    expect refusals(tab) == [(:own, "Give a length from 1 to 40 m, which is all of the hose.")]
    expect report_count(tab) == 3 and tab.is_disabled("Undo")
  }

  jet(tab, "M12", "10.5")
  expect refusals(tab) == []
  expect verdict(tab) == [
    "90 m of pipe could hold the blockage",
    "That's 5 pipes, in 2 separate runs: from M13 down to 9 m below the junction by 2 Orchard Road, and from 10 m below M12 down to M3.",
  ]
  expect row(tab, "M12") == "M12 Orchard Road Quiet road 58 m 10 m 2.8 m"
  expect not listed(tab).has("M17") and log(tab)[3..] == ["M12 jet of 10 m met nothing 90 m left"]
}

test "a jet that would reach no suspect can't be recorded" {
  tab = orchard_road_job()
  choose(tab, "M25")
  expect tab.is_disabled("Met nothing from M25")
  jet(tab, "M17", "32")
  expect refusals(tab) == [(:own, "A 32 m jet reaches no suspect metre. The nearest is 32 m away.")]
  expect suspect_length(tab) == "110 m"

  tab.click("New job")
  choose(tab, "M4")
  expect tab.is_disabled("Met nothing from M4")
}

test "a cover that the filters rule out can still be jetted" {
  tab = orchard_road_job()
  tab.click("Allow private land")
  jet(tab, "M17", "33")
  expect suspect_length(tab) == "108 m"
}

test "the length starts as the hose's, on each cover's card" {
  tab = orchard_road_job()
  jet(tab, "M12", "0")
  choose(tab, "M4")
  expect tab.value("Paid out") == "40" and refusals(tab) == []
  tab.type("Hose length", "25")
  tab.click("Met nothing from M4")
  expect log(tab)[3..] == ["M4 jet of 25 m met nothing 60 m left"]
}

test "a double click or a second Enter records one jet, and a cover can have several" {
  tab = orchard_road_job()
  choose(tab, "M12")
  tab.type("Paid out", "5")
  tab.double_click("Met nothing from M12")
  expect refusals(tab) == []
  tab.type("Paid out", "12")
  for _ in 0..2 { tab.press("enter") }
  expect log(tab)[3..]
    == ["M12 jet of 5 m met nothing 100 m left", "M12 jet of 12 m met nothing 86 m left"]
  tab.click("Remove the 5 m jet from M12")
  expect log(tab)[3..] == ["M12 jet of 12 m met nothing 96 m left"]
}
