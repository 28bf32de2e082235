// "Paid out" is the length of a jet. Both "Met nothing" buttons go by it, while it's for their
// cover.
import test_tabs
import ./crew {
  choose, jet, listed, log, meet_nothing, orchard_road_job, pay_out, reach_on_card, refusals,
  report_count, row, suspect_length, verdict,
}

with test_tabs

test "a jet's length is refused unless it's from 1 to the hose's, and a fraction rounds down" {
  tab = orchard_road_job()
  for typed in ["0", "41", "", "far"] {
    jet(tab, "M12", typed)
    expect refusals(tab) == [(:own, "Give a length from 1 to 40 m, which is all of the hose.")]
    expect report_count(tab) == 3 and tab.is_disabled("Undo")
  }

  jet(tab, "M12", "10.5")
  expect refusals(tab) == []
  expect verdict(tab) == [
    "90 m of pipe could hold the blockage",
    "That's 5 pipes, in 2 separate runs: from M13 down to 9 m below the junction by 2 Orchard Road, and from 10 m below M12 down to M3.",
  ]
  expect row(tab, "M12") == "M12 Orchard Road Quiet road 58 m 10 m 2.8 m"
  expect not listed(tab).has("M17") and log(tab)[3..] == ["M12 jet of 10 m met nothing 90 m left"]
}

test "a jet that would reach no suspect can't be recorded" {
  tab = orchard_road_job()
  choose(tab, "M25")
  expect tab.is_disabled("Met nothing from M25")
  jet(tab, "M17", "32")
  expect refusals(tab) == [(:own, "A 32 m jet reaches no suspect metre. The nearest is 32 m away.")]
  expect suspect_length(tab) == "110 m"

  tab.click("New job")
  choose(tab, "M4")
  expect tab.is_disabled("Met nothing from M4")
}

test "the length starts as the hose's, on each cover's card" {
  tab = orchard_road_job()
  jet(tab, "M12", "0")
  choose(tab, "M4")
  expect tab.value("Paid out") == "40" and refusals(tab) == []
  tab.type("Hose length", "25")
  tab.click("Met nothing from M4")
  expect log(tab)[3..] == ["M4 jet of 25 m met nothing 60 m left"]
}

test "a double click or a second Enter records one jet, and a cover can have several" {
  tab = orchard_road_job()
  choose(tab, "M12")
  tab.type("Paid out", "5")
  tab.double_click("Met nothing from M12")
  expect refusals(tab) == []
  tab.type("Paid out", "12")
  for _ in 0..2 { tab.press("enter") }
  expect log(tab)[3..]
    == ["M12 jet of 5 m met nothing 100 m left", "M12 jet of 12 m met nothing 86 m left"]
  tab.click("Remove the 5 m jet from M12")
  expect log(tab)[3..] == ["M12 jet of 12 m met nothing 96 m left"]
}

test "the green card records what was paid out from its cover" {
  tab = orchard_road_job()
  pay_out(tab, "M3", "10")
  meet_nothing(tab)
  expect log(tab)[3..] == ["M3 jet of 10 m met nothing 100 m left"]
  expect reach_on_card(tab) == ["Reaches 30 of 100 m, with 40 m of hose."]
  expect refusals(tab) == []

  meet_nothing(tab)
  expect log(tab).size == 4
  expect refusals(tab)
    == [(:green, "A 10 m jet reaches no suspect metre. The nearest is 10 m away.")]
}

test "the green card refuses too long a jet, and ignores another cover's length" {
  tab = orchard_road_job()
  pay_out(tab, "M3", "41")
  meet_nothing(tab)
  expect log(tab).size == 3
  expect refusals(tab) == [(:green, "Give a length from 1 to 40 m, which is all of the hose.")]

  pay_out(tab, "M12", "10")
  expect refusals(tab) == []
  meet_nothing(tab)
  expect log(tab)[3..] == ["M3 jet of 40 m met nothing 70 m left"]
}

test "a length is forgotten once its card has been closed" {
  tab = orchard_road_job()
  pay_out(tab, "M3", "10")
  tab.click("Close M3")
  if each(false, true) {
    choose(tab, "M3")
    expect tab.value("Paid out") == "40"
  }

  meet_nothing(tab)
  expect suspect_length(tab) == "70 m"
}

test "a length that's too long for the hose is kept, and counts once the hose is long enough" {
  tab = orchard_road_job()
  pay_out(tab, "M12", "30")
  tab.type("Hose length", "20")
  tab.click("Met nothing from M12")
  expect log(tab).size == 3
  expect refusals(tab) == [(:own, "Give a length from 1 to 20 m, which is all of the hose.")]

  tab.type("Hose length", "30")
  expect refusals(tab) == [] and tab.value("Paid out") == "30"
  tab.click("Met nothing from M12")
  expect log(tab)[3..] == ["M12 jet of 30 m met nothing 50 m left"]
  expect suspect_length(tab) == "50 m"
}
