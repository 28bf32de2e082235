// A cover that's up stays on the shortlist when the filters tighten. held_back.tests has the
// exception.
import test_tabs { css }
import ./crew {
  already_up, filtered_out, jet, listed, longer_hose, meet_nothing, new_job, orchard_road_job,
  practising, quiet_orchard, reach_on_card, reaches, record, row, show_shortlist, step,
  suspect_length, tick,
}
import ./model { Job }
import ./road_covers { listed_on_roads, look_under, on_the_suspects }
import ./screen

with test_tabs

test "a cover that's up keeps its place, its ring and the green card, through a reload" {
  tab = quiet_orchard()
  for _ in 0..2 {
    expect reaches(tab) == "M12 78 m, M13 40 m, M3 40 m, M17 16 m, M26 7 m, M15 4 m, M14 3 m"
    expect filtered_out(tab) == ["M4"] and tab.count(css(".listed[data-name=M3]")) == 1
    expect already_up(tab) == ["M3"]
    expect row(tab, "M3") == "M3 High Street Main road, running freely, already up 40 m On it 3.8 m"
    expect step(tab)[..2] == [
      "Jet from M3, which is already up",
      "The hose reaches 40 of the 110 m from here. If that doesn't clear it, M12 reaches the rest.",
    ]

    tab.reload()
  }
}

test "it's listed only while its hose reaches a suspect metre" {
  tab = quiet_orchard()
  meet_nothing(tab)
  expect suspect_length(tab) == "70 m" and step(tab)[0] == "Lift M12 and jet"
  expect not listed(tab).has("M3") and filtered_out(tab) == ["M4"]
  tab.type("Hose length", "60")
  expect reaches(tab).contains("M3 20 m")
}

test "the filters apply again once its last report is taken back, until Undo" {
  tab = quiet_orchard()
  tab.click("Reports (3)")
  tab.click("Remove M3")
  show_shortlist(tab)
  expect suspect_length(tab) == "216 m" and filtered_out(tab) == ["M2", "M3", "M4"]
  expect step(tab)[0] == "Lift M26 and look"
  tab.click("Undo")
  expect listed(tab).has("M3")
}

test "a jet alone keeps a cover listed" {
  tab = orchard_road_job()
  jet(tab, "M12", "10")
  tab.type("Deepest", "Up to 2.5 m")
  expect suspect_length(tab) == "90 m" and filtered_out(tab) == ["M26", "M4"]
  expect already_up(tab) == ["M12", "M3"]
  expect reaches(tab) == "M12 58 m, M3 40 m, M13 28 m, M15 4 m, M14 3 m"
  expect step(tab)[..2] == [
    "Jet from M12, which is already up",
    "The hose reaches 58 of the 90 m from here. If that doesn't clear it, M3 reaches the rest.",
  ]
}

test "covers that are up on private land stay" {
  tab = new_job()
  tick(tab, ["3 Tanners Yard"])
  record(tab, "M18", "Backing up")
  record(tab, "M17", "Running freely")
  tab.click("Allow private land")
  expect reaches(tab) == "M18 All 29 m, M17 All 29 m, M12 8 m"
  expect step(tab)[0] == "Jet from M17, which is already up"
  expect reach_on_card(tab)
    == ["Reaches 29 of 29 m, with 29 m of hose. It's already up, so it stays on the shortlist."]

  // Neither says so of a cover that the filters allow.
  tab.click("Allow private land")
  expect reach_on_card(tab) == ["Reaches 29 of 29 m, with 29 m of hose."]
  expect already_up(tab) == []
}

test "the hint about a longer hose can name a cover that stays" {
  tab = orchard_road_job()
  tab.type("Traffic", "None")
  tab.type("Deepest", "Up to 2.5 m")
  tab.click("Allow private land")
  expect listed(tab) == ["M3"]
  expect step(tab) == [
    "Jet from M3, which is already up",
    "The hose reaches 40 of the 110 m from here. Looking under another listed cover wouldn't narrow it down.",
    "A 110 m hose would reach it all from M3.",
  ]

  // It needn't be in reach of the hose that the crew has now.
  meet_nothing(tab)
  expect listed(tab) == []
  expect longer_hose(tab) == ["A 110 m hose would reach it all from M3."]
}

test "no cover is up in a new job" {
  tab = quiet_orchard()
  tab.click("New job")
  tick(tab, ["6 High Street"])
  expect reaches(tab) == "M1 69 m, M19 18 m, M26 14 m" and filtered_out(tab) == ["M2", "M3", "M4"]
}

test "a cover stays when its tick is changed" {
  tab = quiet_orchard()
  record(tab, "M3", "Backing up")
  expect listed(tab).has("M3")
}

test "a cover that was lifted in a drill stays listed, and the job's covers don't" {
  set_time_limit(120s)
  tab = practising()
  cover = on_the_suspects(tab)
  look_under(tab, cover)
  tab.type("Traffic", "None")
  expect listed_on_roads(tab) == [cover] and already_up(tab) == [model.name(cover)]
  screen.expect_to_show(tab, Job { seen: screen.ticked(tab), busiest: 0 })

  tab.click("Back to the job")
  expect listed_on_roads(tab) == [model.named("M3")]
}
