import test_tabs { css }
import ./player { drawn_wraps, open_game, tie_knot }

with test_tabs

test "a finished knot is drawn, named and rated" {
  tab = open_game()
  tie_knot(tab, "LRLC")
  expect drawn_wraps(tab, within: ".knot-card") == "LRLC"
  expect tab.texts(css(".knot-card .words > *")) == [
    "New discovery!",
    "The Four-in-Hand",
    "LRLC · a real classic",
    "★★☆☆☆",
    "Rakish: 50% symmetry",
    "16 cm left, 8 cm right",
  ]
}

test "the same wraps are one discovery, even after a reload" {
  tab = open_game()
  tie_knot(tab, "LRC")
  tab.reload()
  tie_knot(tab, "LRC")
  expect tab.texts(css(".knot-card .eyebrow")) == ["Already collected"]
  tab.press("space")
  tie_knot(tab, "RLC")
  expect tab.texts(css(".knot-card .eyebrow")) == ["New discovery!"]
  expect tab.texts(css(".knot-card .wraps")) == ["RLC"]  // A classic's mirror image isn't one.
}

test "a tuck that slips collects nothing" {
  tab = open_game()
  tie_knot(tab, "LRL")
  expect tab.count(css(".knot-card")) == 0 and tab.stored_keys(:local) == ["sound"]
}

test "a damaged save doesn't stop the game" {
  tab = open_game()
  tab.store(:local, "collection", `{"knots":[{"wraps":["left","left"]}]}`)
  tab.reload()
  tie_knot(tab, "LRC")
  expect tab.is_visible("New discovery!")
}

test "with the storage full, a knot is still known until the page is closed" {
  tab = open_game()
  tab.set_storage_full(true)
  tie_knot(tab, "LRC")
  tab.press("space")
  tie_knot(tab, "LRC")
  expect tab.is_visible("Already collected")
}
