import test_tabs { css, open_tab }
import ./crew { orchard_road_job }

with test_tabs

test "a length with a fraction is rounded down, even if it isn't typed from its start" {
  tab = orchard_road_job()
  tab.type("Hose length", "125")
  for key in ["left", "."] { tab.press(key) }
  expect tab.value("Hose length") == "12.5"
  expect tab.texts(css(".hose small"))
    == ["Give whole metres, up to 999. Until then it's taken as 12 m."]

  tab.press("ctrl+a")
  tab.paste("Hose length", "7.5")
  tab.press("tab")
  expect tab.value("Hose length") == "7"
}

test "the field follows another tab's hose, even while it has the focus" {
  set_time_limit(120s)
  tab = orchard_road_job()
  tab.type("Hose length", "30")
  open_tab("/").type("Hose length", "90")
  expect tab.is_visible("72 m of hose reaches every suspect pipe from here.")
  expect tab.value("Hose length") == "90"
}
