// "Met nothing" rules out the suspects in every direction, so the crew is told when there are two.
import test_tabs { css }
import ./crew {
  Card, choose, jet, meet_nothing, orchard_after_a_miss, orchard_road_job, pay_out, says_each_way,
  step,
}

with test_tabs

test "a card says to jet each way if the ways part, at its cover or further along" {
  tab = orchard_road_job()
  expect not says_each_way(tab, :green)
  for (cover, do_they_part) in [("M13", false), ("M12", true), ("M17", true), ("M25", false)] {
    choose(tab, cover)
    expect says_each_way(tab, :own) == do_they_part
    expect not says_each_way(tab, :green)
  }

  meet_nothing(tab)
  expect step(tab)[0] == "Lift M12 and jet" and says_each_way(tab, :green)
}

test "both cards go by the length in Paid out" {
  tab = orchard_after_a_miss()
  for (typed, do_they_part) in [("1", true), ("41", false), ("0", false), ("40", true)] {
    pay_out(tab, "M12", typed)
    expect says_each_way(tab, :own) == do_they_part
    expect says_each_way(tab, :green) == do_they_part
  }
}

// M3's jet leaves 3 m below M4, and a 5 m jet from M4 goes through those.
test "a way doesn't count once its suspects have been ruled out" {
  tab = orchard_after_a_miss()
  choose(tab, "M4")
  expect says_each_way(tab, :own)
  jet(tab, "M4", "5")
  pay_out(tab, "M4", "40")
  expect not says_each_way(tab, :own) and says_each_way(tab, :green)
}

test "a drill never says it" {
  tab = orchard_after_a_miss()
  tab.click("Practice")
  tab.type("Hose length", "999")
  for cover in ["M2", "M4", "M12"] {
    choose(tab, cover)
    expect not tab.has_text(css("main"), "Jet each way")
  }
}

test "the sentence is above or beside its button, on any screen" {
  tab = orchard_after_a_miss()
  choose(tab, "M12")
  for width in [320, 412, 700, 1000, 1280] {
    tab.resize(width, 800)
    for card in Card.all {
      said = tab.bounding_box(css("{card.selector} .each-way"))
      button = tab.bounding_box(css("{card.selector} [data-flow=jetted]"))
      expect button.y - 40.0 < said.y < button.y + button.height and not said.overlaps(button)
      expect not tab.overflows_horizontally(css(card.selector))
    }
  }
}

// This is the green card at its fullest, with a second cover and a longer hose.
test "the sentence doesn't move the slider as it comes and goes" {
  tab = orchard_road_job()
  jet(tab, "M12", "10")
  tab.type("Deepest", "Up to 2.5 m")
  expect step(tab).size == 3 and not says_each_way(tab, :green)
  top = tab.bounding_box("Slide the hose length").y
  tab.click("Close M12")
  expect says_each_way(tab, :green) and tab.bounding_box("Slide the hose length").y == top
}
