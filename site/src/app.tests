import test_tabs { css, open_tab }

with test_tabs

test "the page opens on an empty frame, with each line's pieces sorted in its tray" {
  tab = open_tab("/")
  expect tab.count(css(".line")) == 3 and tab.count(css(".set")) == 0
  expect tab.count(css("#tray-0 .loose")) == 7 and tab.count(css(".probe")) == 7
}
