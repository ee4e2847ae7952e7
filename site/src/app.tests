import test_tabs { css, open_tab }

with test_tabs

test "the chart opens with both lines for every quarter" {
  tab = open_tab("/")
  expect tab.count(css(".dot.median")) == 32 and tab.count(css(".dot.index")) == 32
  expect tab.count(css(".unchained")) == 0
}
