// "Met nothing" rules out the suspects in every direction, so the crew is told when there are two.
import test_tabs
import ./crew {
  choose, jet, meet_nothing, orchard_after_a_miss, orchard_road_job, pay_out, says_each_way, step,
}

with test_tabs

test "a card says to jet each way if the ways part, at its cover or further along" {
  tab = orchard_road_job()
  expect not says_each_way(tab, ".next-step")
  for (cover, do_they_part) in [("M13", false), ("M12", true), ("M17", true), ("M25", false)] {
    choose(tab, cover)
    expect says_each_way(tab, ".cover-card") == do_they_part
    expect not says_each_way(tab, ".next-step")
  }

  meet_nothing(tab)
  expect step(tab)[0] == "Lift M12 and jet" and says_each_way(tab, ".next-step")
}

test "both cards go by the length in Paid out" {
  tab = orchard_after_a_miss()
  for (typed, do_they_part) in [("1", true), ("41", false), ("0", false), ("40", true)] {
    pay_out(tab, "M12", typed)
    expect says_each_way(tab, ".cover-card") == do_they_part
    expect says_each_way(tab, ".next-step") == do_they_part
  }
}

// M3's jet leaves 3 m below M4, and a 5 m jet from M4 goes through those.
test "a way doesn't count once its suspects have been ruled out" {
  tab = orchard_after_a_miss()
  choose(tab, "M4")
  expect says_each_way(tab, ".cover-card")
  jet(tab, "M4", "5")
  pay_out(tab, "M4", "40")
  expect not says_each_way(tab, ".cover-card") and says_each_way(tab, ".next-step")
}

test "a drill never says it" {
  tab = orchard_after_a_miss()
  tab.click("Practice")
  tab.type("Hose length", "999")
  for cover in ["M2", "M4", "M12"] {
    choose(tab, cover)
    expect not says_each_way(tab, "main")
  }
}
