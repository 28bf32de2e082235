import test_tabs { css, open_tab }

with test_tabs

test "the map has every cover, property and pipe" {
  tab = open_tab("/")
  expect tab.count(css(".cover")) == 27
  expect tab.count(css(".property")) == 48
  expect tab.count(css(".pipe")) == 85
}
