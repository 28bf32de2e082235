// Ticking on the map, what it draws, and the page as a whole.
import test_tabs { css, open_blank_tab, open_tab, wait }
import ./crew {
  buttons, choose, draws, listed, meet_nothing, new_job, open_card, orchard_road_job, reach_on_card,
  record, says_each_way, step, suspect_length, tick, verdict,
}

with test_tabs

test "README.md's worked example runs as it's shown" {
  tab = new_job()
  expect verdict(tab)[0] == "Who is backing up?"
  for button in ["Tick sheet", "4 Pippin Close backing up", "Done"] { tab.click(button) }
  expect verdict(tab)[0] == "305 m of pipe could hold the blockage"
  tick(tab, ["6 Orchard Road"])
  expect suspect_length(tab) == "216 m" and step(tab)[0] == "Lift M3 and look"

  expect buttons(tab, :green)[0] == "It's running freely leaves 110 m"
  tab.click("M3 is running freely")
  expect suspect_length(tab) == "110 m"
  expect step(tab)[..2] == [
    "Jet from M3, which is already up",
    "The hose reaches 40 of the 110 m from here. If that doesn't clear it, M12 reaches the rest.",
  ]

  meet_nothing(tab)
  expect suspect_length(tab) == "70 m" and listed(tab).size == 6
  tab.type("Traffic", "Quiet or none")
  expect listed(tab).size == 5 and tab.is_visible("In reach but filtered out: M4 (main road)")
  expect step(tab) == ["Lift M12 and jet", "38 m of hose reaches every suspect pipe from here."]
  expect says_each_way(tab, :green)
}

test "the map has every cover, property and pipe" {
  tab = open_tab("/")
  expect tab.count(css(".cover")) == 27
  expect tab.count(css(".property")) == 48
  expect tab.count(css(".pipe")) == 85
}

test "each backup narrows the suspects to the pipes that they all drain through" {
  tab = new_job()
  expect verdict(tab)[0] == "Who is backing up?"
  expect draws(tab, "suspect", [])

  tick(tab, ["Taproom"])
  expect draws(tab, "suspect", ["Taproom", "M21", "M20", "M19", "M2", "M1"])

  // The two pipes are 36 and 29 metres long.
  tick(tab, ["School"])
  expect verdict(tab) == [
    "65 m of pipe could hold the blockage",
    "That's 2 pipes, from M2 down to the pumping station.",
  ]
  expect draws(tab, "suspect", ["M2", "M1"])
  expect draws(tab, "backed_up", [
    "Taproom", "M21", "M20", "M19", "School", "M27", "M26", "M3", "J1",
  ])
}

test "a second tick takes the first back, by the pointer or the keys" {
  tab = new_job()
  tick(tab, ["School", "School"])
  expect verdict(tab)[0] == "Who is backing up?"
  tab.press_in("Boatyard", "space")
  expect tab.is_checked("Boatyard") and draws(tab, "suspect", ["Boatyard", "M1"])
  tab.press_in("Boatyard", "enter")
  expect not tab.is_checked("Boatyard")
}

test "what's under a cover cuts the suspects from one end or the other" {
  tab = new_job()
  tick(tab, ["Taproom"])
  record(tab, "M2", "Running freely")
  expect draws(tab, "suspect", ["Taproom", "M21", "M20", "M19"])
    and draws(tab, "clear", ["M2", "M1"])
  record(tab, "M20", "Backing up")
  expect draws(tab, "suspect", ["M20", "M19"])
  expect tab.texts(css(".cover-card h2, .cover-card p"))[..2]
    == ["M20", "Brewery Yard: 2.1 m deep, no traffic, private land"]

  // The other button replaces the report, and the same one again takes it back.
  tab.click("Running freely")
  expect draws(tab, "suspect", ["Taproom", "M21"])
  tab.click("Running freely")
  expect draws(tab, "suspect", ["Taproom", "M21", "M20", "M19"])
  tab.click("Close M20")
  expect open_card(tab) is none
}

test "the hose is drawn along the pipes, and stops where it runs out" {
  tab = orchard_road_job()
  choose(tab, "M17")

  // It goes 32 m to M12, and then 8 of the 29 m toward M4, or 8 of the 19 m up the road.
  expect tab.attribute(css(".laid-hose .core"), "d")
    == "M416.0 270.0L512.0 278.0L510.9 301.7M416.0 270.0L512.0 278.0L513.7 254.4"
  expect tab.count(css(".nozzle")) == 2
  expect reach_on_card(tab) == ["Reaches 16 of 110 m, with 40 m of hose."]

  // With hose to spare, it stops at the ends of the suspects. M3 is 32 + 29 + 43 m away.
  tab.type("Hose length", "120")
  expect tab.count(css(".nozzle")) == 0
  expect reach_on_card(tab) == ["Reaches 110 of 110 m, with 104 m of hose."]

  tab.type("Hose length", "40")
  tab.click("Allow private land")
  expect reach_on_card(tab)[0].ends_with("Your filters rule it out.")
  choose(tab, "M5")
  expect tab.count(css(".laid-hose")) == 0
  expect tab.is_visible("A 40 m hose reaches no suspect pipe from here.")
}

test "dragging the zoomed map from a house doesn't tick it" {
  tab = new_job()
  tab.click("Zoom in")
  wait(1s)
  tab.drag("Chip shop", "5 High Street")
  expect tab.count(css(".property[aria-checked=true]")) == 0
  tick(tab, ["Chip shop"])
  expect tab.is_checked("Chip shop")
}

test "a phone can work the page by touch, and nothing spills off its screen" {
  tab = open_blank_tab()
  tab.add_touch_screen()
  tab.resize(360, 740)
  tab.visit("/")
  tab.tap("Cover M4")
  expect not tab.overflows_horizontally(css("html"))
  expect not tab.overflows_horizontally(css(".cover-card"))
  tab.tap("Running freely")
  expect suspect_length(tab) == "67 m"
  tab.tap("Tick sheet")
  expect not tab.overflows_horizontally(css(".tick-sheet"))
}

test "random use doesn't break the page" {
  set_time_limit(120s)
  open_tab("/").run_random_steps(60)
}
