import test_tabs { css, open_tab }

test "a knot is drawn with a band for each wrap" with test_tabs {
  tab = open_tab("/")
  expect tab.count(css("figure:nth-child(2) .band")) == 4
}
