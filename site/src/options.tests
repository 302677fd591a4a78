import test_tabs { css, wait }
import ./player { open_game, tie_knot }

with test_tabs

test "a slow swing takes twice as long, and is remembered" {
  tab = open_game()
  wait(2850ms)  // This is three quarters of the first tie's swing.
  expect tab.texts(css(".region.aimed text")) == ["Right"]
  tab.click("Slow swing")
  tab.reload()
  wait(2850ms)
  expect tab.texts(css(".region.aimed text")) == ["Left"]
  wait(2850ms)
  expect tab.texts(css(".region.aimed text")) == ["Right"]
}

test "a slow swing needs no longer a press, and its knot counts in full" {
  tab = open_game()
  tab.click("Slow swing")
  tie_knot(tab, "LRC")
  expect tab.is_visible("Collection: 1") and tab.is_visible("Respectable: 75% symmetry")
}
