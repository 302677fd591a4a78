import test_tabs { BrowserTab, css }
import ./player { drawn_wraps, open_game, tie_knot, tuck, wrap }

with test_tabs

fn ghosts(tab: BrowserTab) -> Text { tab.texts(css(".slots li:not(.done) b")).join("") }

test "a guide leads through a knot, and leaves once it's tied" {
  tab = open_game()
  tab.click(css(".invitation button"))
  wrap(tab, "L")
  expect ghosts(tab) == "RLC"
  expect tab.count(css(".target")) == 1 and tab.count(css("[data-region=right] .target")) == 1
  expect tab.is_visible("For the Four-in-Hand, press as the tie swings right.")
  wrap(tab, "RLC")
  expect tab.is_visible("That's the Four-in-Hand. Press and hold to tuck.")
  tuck(tab)
  tab.press("space")
  expect ghosts(tab) == "" and tab.count(css(".target")) == 0
}

test "a guide starts afresh, goes quiet if the tie strays, and returns for the next try" {
  tab = open_game()
  wrap(tab, "C")
  tab.click("Guide me through RLC")
  expect drawn_wraps(tab) == "" and ghosts(tab) == "RLC"
  wrap(tab, "L")
  expect ghosts(tab) == "" and tab.is_visible("To finish, wrap right and then center.")
  tie_knot(tab, "RC")
  tab.press("space")
  expect ghosts(tab) == "RLC"
}

test "stopping a guide keeps the knot so far" {
  tab = open_game()
  tab.click("Guide me through RLC")
  wrap(tab, "R")
  tab.click("Stop guiding")
  wrap(tab, "L")
  expect ghosts(tab) == "" and drawn_wraps(tab) == "RL"
}
