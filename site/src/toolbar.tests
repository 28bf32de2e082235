import test_tabs { open_tab }
import ./crew { choose, load_example, open_card, suspect_length, tick, verdict }

with test_tabs

test "the first visit opens on an example, and says so until it's changed" {
  tab = open_tab("/")
  expect tab.is_visible("Example: Two calls from the orchard") and suspect_length(tab) == "110 m"
  expect tab.is_disabled("Undo") and tab.is_disabled("Redo")
  tick(tab, ["School"])
  expect tab.is_visible("Nether Soaking, two in the morning")
}

test "a new job keeps the hose, and one Undo brings the old job back" {
  tab = open_tab("/")
  tab.type("Hose length", "60")
  choose(tab, "M4")
  tab.click("New job")
  tab.click("New job")
  expect verdict(tab)[0] == "Who is backing up?" and open_card(tab) is none
  expect tab.value("Hose length") == "60"
  tab.click("Undo")
  expect suspect_length(tab) == "110 m" and tab.is_disabled("Undo")
}

test "each example shows what its title says" {
  tab = open_tab("/")
  for (title, expected) in [
    (
      "One house at the top of the hill",
      "That's 14 pipes, from 3 Glebe Close down to the pumping station.",
    ),
    ("Weir Walk is flooding", "That's 4 pipes, from M24 down to M5."),
    ("Reports that don't add up", "No single blockage explains this"),
  ] {
    load_example(tab, title)
    expect verdict(tab).has(expected)
  }
}
