// A further report never adds a cover to the shortlist, so a cover that comes up against the
// filters is held back. staying.tests has the rule itself, without a page.
import test_tabs { open_tab }
import ./crew {
  already_up, filtered_out, jet, listed, load_example, meet_nothing, open_saved_job,
  orchard_road_job, practising, quiet_orchard, reach_on_card, reaches, record, show_shortlist, step,
  suspect_length, tick,
}
import ./model { Seen, name, named }
import ./road_covers { listed_on_roads, look_under, on_the_suspects }
import ./session { Session }

with test_tabs

test "a report doesn't add a cover that's filtered out, until the filters have allowed it" {
  tab = quiet_orchard()
  record(tab, "M4", "Backing up")
  expect filtered_out(tab) == ["M4"]
  expect reach_on_card(tab)[0].ends_with("Your filters rule it out.")
  for button in ["Undo", "Redo"] { tab.click(button) }
  expect filtered_out(tab) == ["M4"]
  tab.reload()
  tab.click("Allow private land")
  jet(tab, "M4", "5")
  expect filtered_out(tab) == ["M4"] and not listed(tab).has("M4")

  for traffic in ["Any", "None"] { tab.type("Traffic", traffic) }
  expect listed(tab) == ["M3", "M4"]

  // M4 was held back before its jet, but it's still up.
  tab.click("Undo")
  expect listed(tab).sorted() == ["M3", "M4"]
}

test "a cover is held back until all the filters allow it at once" {
  tab = quiet_orchard()
  tab.type("Deepest", "Up to 2.5 m")
  record(tab, "M4", "Backing up")
  expect suspect_length(tab) == "43 m" and listed(tab) == ["M3"]

  for traffic in ["Any", "Quiet or none"] { tab.type("Traffic", traffic) }
  tab.type("Deepest", "Any")
  expect filtered_out(tab) == ["M4"] and not listed(tab).has("M4")

  for traffic in ["Any", "Quiet or none"] { tab.type("Traffic", traffic) }
  tab.type("Deepest", "Up to 2.5 m")
  tab.reload()
  expect listed(tab) == ["M4", "M3"] and already_up(tab) == ["M4", "M3"]
  expect step(tab)[0] == "Jet from M4, which is already up"
}

test "an example holds no cover back" {
  tab = quiet_orchard()
  tab.click("New job")
  tick(tab, ["4 Pippin Close", "6 Orchard Road"])
  record(tab, "M3", "Running freely")
  expect filtered_out(tab) == ["M3", "M4"]
  load_example(tab, "Two calls from the orchard")
  expect filtered_out(tab) == ["M4"]
}

test "a jet holds its cover back, and so does an Undo that brings the jet back" {
  tab = quiet_orchard()
  jet(tab, "M4", "5")
  expect suspect_length(tab) == "100 m" and not listed(tab).has("M4")
  expect reach_on_card(tab) == ["Reaches 70 of 100 m, with 40 m of hose. Your filters rule it out."]

  tab.click("Reports (4)")
  tab.click("Remove the 5 m jet from M4")
  for traffic in ["Any", "Quiet or none"] { tab.type("Traffic", traffic) }
  tab.click("Undo")
  show_shortlist(tab)
  expect suspect_length(tab) == "100 m" and filtered_out(tab) == ["M4"]
}

test "Undo still holds back a cover that the filters never allowed while it was up" {
  tab = quiet_orchard()
  record(tab, "M4", "Backing up")
  tab.click("New job")
  if each(false, true) {
    for traffic in ["Any", "Quiet or none"] { tab.type("Traffic", traffic) }
  }

  tab.click("Undo")
  expect listed(tab) == ["M3", "M12", "M26"] and filtered_out(tab) == ["M4"]
  expect step(tab)[0] == "Jet from M3, which is already up"
}

test "Undo and Redo don't hold back a cover that the filters allowed while it was up" {
  (away, back) = each(("New job", "Undo"), ("Undo", "Redo"))
  tab = quiet_orchard()
  record(tab, "M4", "Backing up")
  tab.type("Traffic", "Any")
  tab.click(away)
  tab.type("Traffic", "Quiet or none")
  tab.click(back)
  expect reaches(tab) == "M4 40 m, M3 40 m, M12 11 m, M26 7 m" and filtered_out(tab) == []
  expect already_up(tab) == ["M4", "M3"] and step(tab)[0] == "Jet from M4, which is already up"
  meet_nothing(tab)
  expect suspect_length(tab) == "3 m" and step(tab)[0] == "Jet from M3, which is already up"
}

test "two tabs agree on what stays, even if one missed the other's filter" {
  set_time_limit(120s)
  first = orchard_road_job()
  second = quiet_orchard()
  record(first, "M4", "Backing up")
  expect filtered_out(second) == ["M4"]
  second.type("Traffic", "Any")
  first.type("Traffic", "None")
  expect listed(second).sorted() == ["M3", "M4"] and listed(first) == listed(second)

  // The newest filters allow M12, though this tab still shows it as filtered out.
  first.store(:local, "job", `{"ticks": {"M13": "backing_up"}}`, is_heard: false)
  record(first, "M12", "Running freely")
  first.type("Traffic", "None")
  expect listed(first).has("M12")
}

test "no cover is held back in a save that has no list of them" {
  tab = open_saved_job(
    `{"ticks":{"4 Pippin Close":"backing_up","6 Orchard Road":"backing_up","M3":"running_freely"},"jets":[{"cover":"M12","length":10,"ruled_out":[{"pipe":"M12","from":0,"to":10},{"pipe":"J6","from":9,"to":19}],"ticks_before":3}],"hose":40,"filters":{"deepest_cm":250,"busiest":"main_road","allows_private":true}}`
  )
  expect reaches(tab) == "M12 58 m, M3 40 m, M13 28 m, M15 4 m, M14 3 m"
}

test "a cover is still held back in a save that has its held-back covers last" {
  tab = open_saved_job(
    `{"ticks":{"4 Pippin Close":"backing_up","6 Orchard Road":"backing_up","M3":"running_freely"},"jets":[{"cover":"M4","length":5,"ruled_out":[{"pipe":"M4","from":0,"to":5},{"pipe":"M12","from":24,"to":29}],"ticks_before":3}],"hose":40,"filters":{"busiest":"quiet_road","allows_private":true},"held_back":["M4"]}`
  )
  expect suspect_length(tab) == "100 m" and filtered_out(tab) == ["M4"]
  expect already_up(tab) == ["M3"]
}

test "a saved job that lists an allowed cover as held back doesn't hold it back after Undo" {
  tab = open_saved_job(
    `{"ticks":{"4 Pippin Close":"backing_up","M4":"backing_up"},"held_back":["M4"]}`
  )
  tab.click("New job")
  tab.type("Traffic", "Quiet or none")
  tab.click("Undo")
  expect already_up(tab) == ["M4"]
}

test "a drill's look doesn't add a cover that's filtered out, until the filters have allowed it" {
  set_time_limit(120s)
  tab = practising()
  tab.type("Traffic", "None")
  cover = on_the_suspects(tab)
  look_under(tab, cover)
  tab.click("Allow private land")
  expect listed_on_roads(tab) == []

  changer = if each(false, true) { open_tab("/") } else { tab }
  for traffic in ["Any", "None"] { changer.type("Traffic", traffic) }
  expect listed_on_roads(tab) == [cover]
}

test "a cover that's held back in the job is still held back after a drill" {
  tab = orchard_road_job()
  tab.type("Traffic", "None")
  record(tab, "M4", "Backing up")
  tab.click("Practice")
  look_under(tab, on_the_suspects(tab))
  tab.click("Back to the job")
  expect listed_on_roads(tab) == [model.named("M3")]
}

fn backup(site: Str) -> Seen { Seen { point: named(site), is_backing_up: true } }

// Traffic goes between "Quiet or none", which is 1, and "Any", which is 2.
fn move_at_random(edit session: Session) {
  match session.dice.below(12) {
    0..=1 => session.press(backup(session.one_of(["M3", "M4", "5 Pippin Close"])))
    2 => session.start_over()
    3..=7 => session.set_traffic(3 - session.job.busiest)
    10..=11 if session.history.can_redo() => session.redo("Traffic")
    else => session.undo("Traffic")
  }
}

// M3 and M4 are on the main road. Each round starts by holding one back, and the filter changes
// often, since it takes several changes in the right places to tell one history from another.
test "a cover is held back after Undo or Redo just if its reports were never allowed" {
  set_time_limit(120s)
  var session = Session(each(0..3))
  session.start_over()
  session.reload()
  for _ in 0..6 {
    if session.job.busiest == 2 { session.set_traffic(1) }
    session.start_over()
    session.press(backup("4 Pippin Close"))
    session.press(backup(session.one_of(["M3", "M4"])))
    for _ in 0..10 {
      move_at_random(edit session)
      expect listed(session.tab).sorted() == session.job.shortlist().map(name).sorted()
    }
  }
}
