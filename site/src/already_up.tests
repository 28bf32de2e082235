// A cover that's up stays on the shortlist when the filters tighten.
import test_tabs { css }
import ./crew {
  already_up, filtered_out, jet, listed, load_example, longer_hose, meet_nothing, new_job,
  open_saved_job, orchard_road_job, quiet_orchard, reach_on_card, reaches, record, row,
  show_shortlist, step, suspect_length, tick,
}

with test_tabs

test "a cover that's up keeps its place, its ring and the green card, through a reload" {
  tab = quiet_orchard()
  for _ in 0..2 {
    expect reaches(tab) == "M12 78 m, M13 40 m, M3 40 m, M17 16 m, M26 7 m, M15 4 m, M14 3 m"
    expect filtered_out(tab) == ["M4"] and tab.count(css(".listed[data-name=M3]")) == 1
    expect already_up(tab) == ["M3"]
    expect row(tab, "M3") == "M3 High Street Main road, running freely, already up 40 m On it 3.8 m"
    expect step(tab)[..2] == [
      "Jet from M3, which is already up",
      "The hose reaches 40 of the 110 m from here. If that doesn't clear it, M12 reaches the rest.",
    ]

    tab.reload()
  }
}

test "it's listed only while its hose reaches a suspect metre" {
  tab = quiet_orchard()
  meet_nothing(tab)
  expect suspect_length(tab) == "70 m" and step(tab)[0] == "Lift M12 and jet"
  expect not listed(tab).has("M3") and filtered_out(tab) == ["M4"]
  tab.type("Hose length", "60")
  expect reaches(tab).contains("M3 20 m")
}

test "the filters apply again once its last report is taken back, until Undo" {
  tab = quiet_orchard()
  tab.click("Reports (3)")
  tab.click("Remove M3")
  show_shortlist(tab)
  expect suspect_length(tab) == "216 m" and filtered_out(tab) == ["M2", "M3", "M4"]
  expect step(tab)[0] == "Lift M26 and look"
  tab.click("Undo")
  expect listed(tab).has("M3")
}

test "a jet alone keeps a cover listed" {
  tab = orchard_road_job()
  jet(tab, "M12", "10")
  tab.type("Deepest", "Up to 2.5 m")
  expect suspect_length(tab) == "90 m" and filtered_out(tab) == ["M26", "M4"]
  expect already_up(tab) == ["M12", "M3"]
  expect reaches(tab) == "M12 58 m, M3 40 m, M13 28 m, M15 4 m, M14 3 m"
  expect step(tab)[..2] == [
    "Jet from M12, which is already up",
    "The hose reaches 58 of the 90 m from here. If that doesn't clear it, M3 reaches the rest.",
  ]
}

test "covers that are up on private land stay" {
  tab = new_job()
  tick(tab, ["3 Tanners Yard"])
  record(tab, "M18", "Backing up")
  record(tab, "M17", "Running freely")
  tab.click("Allow private land")
  expect reaches(tab) == "M18 All 29 m, M17 All 29 m, M12 8 m"
  expect step(tab)[0] == "Jet from M17, which is already up"
  expect reach_on_card(tab)
    == ["Reaches 29 of 29 m, with 29 m of hose. It's already up, so it stays on the shortlist."]

  // Neither says so of a cover that the filters allow.
  tab.click("Allow private land")
  expect reach_on_card(tab) == ["Reaches 29 of 29 m, with 29 m of hose."]
  expect already_up(tab) == []
}

test "the hint about a longer hose can name a cover that stays" {
  tab = orchard_road_job()
  tab.type("Traffic", "None")
  tab.type("Deepest", "Up to 2.5 m")
  tab.click("Allow private land")
  expect listed(tab) == ["M3"]
  expect step(tab) == [
    "Jet from M3, which is already up",
    "The hose reaches 40 of the 110 m from here. Looking under another listed cover wouldn't narrow it down.",
    "A 110 m hose would reach it all from M3.",
  ]

  // It needn't be in reach of the hose that the crew has now.
  meet_nothing(tab)
  expect listed(tab) == []
  expect longer_hose(tab) == ["A 110 m hose would reach it all from M3."]
}

test "no cover is up in a new job" {
  tab = quiet_orchard()
  tab.click("New job")
  tick(tab, ["6 High Street"])
  expect reaches(tab) == "M1 69 m, M19 18 m, M26 14 m" and filtered_out(tab) == ["M2", "M3", "M4"]
}

test "a cover stays when its tick is changed" {
  tab = quiet_orchard()
  record(tab, "M3", "Backing up")
  expect listed(tab).has("M3")
}

test "a cover that's up stays in a job that was saved before this rule" {
  tab = open_saved_job(
    `{"ticks":{"4 Pippin Close":"backing_up","6 Orchard Road":"backing_up","M3":"running_freely"},"jets":[{"cover":"M12","length":10,"ruled_out":[{"pipe":"M12","from":0,"to":10},{"pipe":"J6","from":9,"to":19}],"ticks_before":3}],"hose":40,"filters":{"deepest_cm":250,"busiest":"main_road","allows_private":true}}`
  )
  expect reaches(tab) == "M12 58 m, M3 40 m, M13 28 m, M15 4 m, M14 3 m"
}

test "a report doesn't add a cover that's filtered out, until the filters have allowed it" {
  tab = quiet_orchard()
  record(tab, "M4", "Backing up")
  expect filtered_out(tab) == ["M4"]
  expect reach_on_card(tab)[0].ends_with("Your filters rule it out.")
  for button in ["Undo", "Redo"] { tab.click(button) }
  expect filtered_out(tab) == ["M4"]
  tab.reload()
  tab.click("Allow private land")
  jet(tab, "M4", "5")
  expect filtered_out(tab) == ["M4"] and not listed(tab).has("M4")

  for traffic in ["Any", "None"] { tab.type("Traffic", traffic) }
  expect listed(tab) == ["M3", "M4"]

  // M4 was held back before its jet, but it's still up.
  tab.click("Undo")
  expect listed(tab).sorted() == ["M3", "M4"]
}

test "an example holds no cover back" {
  tab = quiet_orchard()
  tab.click("New job")
  tick(tab, ["4 Pippin Close", "6 Orchard Road"])
  record(tab, "M3", "Running freely")
  expect filtered_out(tab) == ["M3", "M4"]
  load_example(tab, "Two calls from the orchard")
  expect filtered_out(tab) == ["M4"]
}

test "two tabs agree on what stays, even if one missed the other's filter" {
  set_time_limit(120s)
  first = orchard_road_job()
  second = quiet_orchard()
  record(first, "M4", "Backing up")
  expect filtered_out(second) == ["M4"]
  second.type("Traffic", "Any")
  first.type("Traffic", "None")
  expect listed(second).sorted() == ["M3", "M4"] and listed(first) == listed(second)

  // The newest filters allow M12, though this tab still shows it as filtered out.
  first.store(:local, "job", `{"ticks": {"M13": "backing_up"}}`, is_heard: false)
  record(first, "M12", "Running freely")
  first.type("Traffic", "None")
  expect listed(first).has("M12")
}

test "Undo and Redo don't hold back a cover that the filters allowed while it was up" {
  (away, back) = each(("New job", "Undo"), ("Undo", "Redo"))
  tab = quiet_orchard()
  record(tab, "M4", "Backing up")
  tab.type("Traffic", "Any")
  tab.click(away)
  tab.type("Traffic", "Quiet or none")
  tab.click(back)
  expect reaches(tab) == "M4 40 m, M3 40 m, M12 11 m, M26 7 m" and filtered_out(tab) == []
  expect already_up(tab) == ["M4", "M3"] and step(tab)[0] == "Jet from M4, which is already up"
  meet_nothing(tab)
  expect suspect_length(tab) == "3 m" and step(tab)[0] == "Jet from M3, which is already up"
}

test "Undo still holds back a cover that the filters never allowed while it was up" {
  tab = quiet_orchard()
  record(tab, "M4", "Backing up")
  tab.click("New job")
  if each(false, true) {
    for traffic in ["Any", "Quiet or none"] { tab.type("Traffic", traffic) }
  }

  tab.click("Undo")
  expect listed(tab) == ["M3", "M12", "M26"] and filtered_out(tab) == ["M4"]
  expect step(tab)[0] == "Jet from M3, which is already up"
}

test "a cover is still held back in a save that has its held-back covers last" {
  tab = open_saved_job(
    `{"ticks":{"4 Pippin Close":"backing_up","6 Orchard Road":"backing_up","M3":"running_freely"},"jets":[{"cover":"M4","length":5,"ruled_out":[{"pipe":"M4","from":0,"to":5},{"pipe":"M12","from":24,"to":29}],"ticks_before":3}],"hose":40,"filters":{"busiest":"quiet_road","allows_private":true},"held_back":["M4"]}`
  )
  expect suspect_length(tab) == "100 m" and filtered_out(tab) == ["M4"]
  expect already_up(tab) == ["M3"]
}

test "a saved job that lists an allowed cover as held back doesn't hold it back after Undo" {
  tab = open_saved_job(
    `{"ticks":{"4 Pippin Close":"backing_up","M4":"backing_up"},"held_back":["M4"]}`
  )
  tab.click("New job")
  tab.type("Traffic", "Quiet or none")
  tab.click("Undo")
  expect already_up(tab) == ["M4"]
}

test "a cover is held back until all the filters allow it at once" {
  tab = quiet_orchard()
  tab.type("Deepest", "Up to 2.5 m")
  record(tab, "M4", "Backing up")
  expect suspect_length(tab) == "43 m" and listed(tab) == ["M3"]

  for traffic in ["Any", "Quiet or none"] { tab.type("Traffic", traffic) }
  tab.type("Deepest", "Any")
  expect filtered_out(tab) == ["M4"] and not listed(tab).has("M4")

  for traffic in ["Any", "Quiet or none"] { tab.type("Traffic", traffic) }
  tab.type("Deepest", "Up to 2.5 m")
  tab.reload()
  expect listed(tab) == ["M4", "M3"] and already_up(tab) == ["M4", "M3"]
  expect step(tab)[0] == "Jet from M4, which is already up"
}

test "a jet holds its cover back, and so does an Undo that brings the jet back" {
  tab = quiet_orchard()
  jet(tab, "M4", "5")
  expect suspect_length(tab) == "100 m" and not listed(tab).has("M4")
  expect reach_on_card(tab) == ["Reaches 70 of 100 m, with 40 m of hose. Your filters rule it out."]

  tab.click("Reports (4)")
  tab.click("Remove the 5 m jet from M4")
  for traffic in ["Any", "Quiet or none"] { tab.type("Traffic", traffic) }
  tab.click("Undo")
  show_shortlist(tab)
  expect suspect_length(tab) == "100 m" and filtered_out(tab) == ["M4"]
}
