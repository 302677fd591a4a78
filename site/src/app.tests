import test_tabs { css, open_tab }

test "the owner begins sound asleep" with test_tabs {
  tab = open_tab("/")
  expect tab.attribute(css(".sleeper"), "data-mood") == "peaceful"
}
