// Both "Met nothing" buttons go by "Paid out", while it's for their cover.
import test_tabs
import ./crew { choose, log, meet_nothing, orchard_road_job, pay_out, reach_on_card, refusals, suspect_length }

with test_tabs

test "the green card records what was paid out from its cover" {
  tab = orchard_road_job()
  pay_out(tab, "M3", "10")
  meet_nothing(tab)
  expect log(tab)[3..] == ["M3 jet of 10 m met nothing 100 m left"]
  expect reach_on_card(tab) == ["Reaches 30 of 100 m, with 40 m of hose."]
  expect refusals(tab) == []

  meet_nothing(tab)
  expect log(tab).size == 4
  expect refusals(tab)
    == [(:green, "A 10 m jet reaches no suspect metre. The nearest is 10 m away.")]
}

test "the green card refuses too long a jet, and ignores another cover's length" {
  tab = orchard_road_job()
  pay_out(tab, "M3", "41")
  meet_nothing(tab)
  expect log(tab).size == 3
  expect refusals(tab) == [(:green, "Give a length from 1 to 40 m, which is all of the hose.")]

  pay_out(tab, "M12", "10")
  expect refusals(tab) == []
  meet_nothing(tab)
  expect log(tab)[3..] == ["M3 jet of 40 m met nothing 70 m left"]
}

test "a length is forgotten once its card has been closed" {
  tab = orchard_road_job()
  pay_out(tab, "M3", "10")
  tab.click("Close M3")
  if each(false, true) {
    choose(tab, "M3")
    expect tab.value("Paid out") == "40"
  }

  meet_nothing(tab)
  expect suspect_length(tab) == "70 m"
}

test "a length that's too long for the hose is kept, and counts once the hose is long enough" {
  tab = orchard_road_job()
  pay_out(tab, "M12", "30")
  tab.type("Hose length", "20")
  tab.click("Met nothing from M12")
  expect log(tab).size == 3
  expect refusals(tab) == [(:own, "Give a length from 1 to 20 m, which is all of the hose.")]

  tab.type("Hose length", "30")
  expect refusals(tab) == [] and tab.value("Paid out") == "30"
  tab.click("Met nothing from M12")
  expect log(tab)[3..] == ["M12 jet of 30 m met nothing 50 m left"]
  expect suspect_length(tab) == "50 m"
}
