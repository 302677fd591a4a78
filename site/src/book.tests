import test_tabs { css }
import ./player { drawn_wraps, open_game, open_game_with, tie_knot }

with test_tabs

test "an empty book shows what there is to find, and turns to a discovery" {
  tab = open_game()
  expect tab.texts(css(".missing .code")) == ["LRC", "RLC"]
  tie_knot(tab, "LRLC")
  expect tab.texts(css(".found")) == ["Four-in-Hand LRLC ★★☆☆☆ 50%"]
  expect drawn_wraps(tab, within: ".found") == "LRLC"
  expect tab.texts(css(".missing .code")) == ["CLRC", "CRLC", "RLRC"]
}

test "each page counts its own knots, and a locked one says what it takes" {
  tab = open_game_with("RLC LRLC RLRC")
  expect tab.has_text(css(".tally"), "found 3 of the 254 knots")
  expect tab.is_visible("Collection: 3")
  expect tab.texts(css("[role=tab] small"))
    == ["1/2", "2/4", "0/8", "0/16", "0/32", "0/64", "0/128"]
  tab.click(css("[role=tab]", showing: "5 wraps"))
  expect tab.has_text(css(".locked"), "Rise to Junior Clerk, and you'll be 80 cm long.")
}

test "a found tile opens a close-up of its knot" {
  tab = open_game_with("RLC LRC")
  tab.click("The Oriental")
  expect tab.is_visible("Discovery no. 2") and drawn_wraps(tab, within: "dialog") == "LRC"
  tab.click("Close")
  expect tab.count(css("dialog")) == 0 and drawn_wraps(tab) == ""
}
