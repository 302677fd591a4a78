import test_tabs { css }
import ./player { drawn_wraps, open_game, tie_knot }

with test_tabs

test "a finished knot is drawn, named and rated" {
  tab = open_game()
  tie_knot(tab, "LRLC")
  expect drawn_wraps(tab, within: ".knot-card") == "LRLC"
  expect tab.texts(css(".knot-card .words > *")) == [
    "New discovery!",
    "The Four-in-Hand",
    "LRLC · a real classic",
    "★★☆☆☆",
    "Rakish: 50% symmetry",
    "16 cm left, 8 cm right",
  ]
}

test "the same wraps are one discovery, even after a reload" {
  tab = open_game()
  tie_knot(tab, "LRC")
  tab.reload()
  tie_knot(tab, "LRC")
  expect tab.texts(css(".knot-card .eyebrow")) == ["Already collected"]
  tab.press("space")
  tie_knot(tab, "RLC")
  expect tab.texts(css(".knot-card .eyebrow")) == ["New discovery!"]
  expect tab.texts(css(".knot-card .wraps")) == ["RLC"]  // A classic's mirror image isn't one.
}
