import test_tabs { css, wait }
import ./helpers { codes_up_to }
import ./player { drawn_wraps, open_game, open_game_with, tie_knot, untie, wrap }

with test_tabs

test "the dress code shows how far the collection has got" {
  tab = open_game_with("LRC LRLC")
  expect tab.texts(css(".invitation li p")) == [
    "Collect 3 different knots 2 so far",
    "Tie the Four-in-Hand LRLC",
    "Reach 80% symmetry with 4 wraps Your best is 50%",
  ]
  expect tab.texts(css(".invitation .met p")) == ["Tie the Four-in-Hand LRLC"]
  expect tab.texts(css(".rank b")) == ["Applicant"]
}

test "each occasion shows its own rank, tie and dress code" {
  (wraps, rank, length, count, classic, percent) = each(
    (4, "Applicant", 60, 3, "Four-in-Hand LRLC", 80),
    (5, "Junior Clerk", 80, 6, "Pratt LCLRC", 80),
    (6, "Manager", 100, 10, "Half-Windsor LRCLRC", 83),
    (7, "Director", 120, 14, "St Andrew LRLCRLC", 90),
    (8, "Tycoon", 140, 18, "Windsor LCRLCRLC", 92),
    (9, "Ambassador", 160, 22, "Balthus LCRCLCRLC", 100),
  )
  codes = codes_up_to(wraps - 1)
  tab = open_game_with(codes)
  expect tab.texts(css(".rank b")) == [rank] and tab.count(css(".slots li")) == wraps
  expect tab.has_text(css(".lengths"), "tail {length} cm = {length} cm")
  expect tab.texts(css(".invitation li p")) == [
    "Collect {count} different knots {codes.words().list().size} so far",
    "Tie the {classic}",
    "Reach {percent}% symmetry with {wraps} wraps Balance the cloth on the left and right",
  ]
}

test "meeting it brings one promotion, and a longer tie" {
  tab = open_game_with("LRC LRLC")
  tie_knot(tab, "CRLC")
  expect tab.count(css(".invitation .met")) == 3
  tab.press("space")
  wait(2s)
  expect tab.is_visible("Promoted to Junior Clerk!")
  expect tab.has_text(css(".perk"), "80 cm of cotton, enough for 5 wraps")

  // The Space that closes the dialog mustn't wrap too.
  tab.press("space")
  expect tab.is_visible("The Board Meeting") and drawn_wraps(tab) == ""
  expect tab.attribute(css(".dream"), "data-occasion") == "board_meeting"
  wrap(tab, "LRLRC")
  expect tab.texts(css(".lengths")) == ["Knot 50 cm + tail 30 cm = 80 cm of cotton"]
  untie(tab, waiting: 1s)
  expect not tab.is_visible("Promoted to Junior Clerk!")
}

test "a reload keeps the rank, drops the knot in progress, and repeats no promotion" {
  tab = open_game_with("LRC LRLC CRLC")
  wrap(tab, "RL")
  tab.reload()
  expect tab.texts(css(".rank b")) == ["Junior Clerk"] and drawn_wraps(tab) == ""
  untie(tab, waiting: 1s)
  expect not tab.is_visible("Promoted to Junior Clerk!")
}

test "two tabs add to one collection, and a promotion in one leaves the other's knot alone" {
  first = open_game_with("LRC LRLC")
  second = open_game()
  wrap(second, "RL")
  tie_knot(first, "CRLC")
  tie_knot(second, "C")
  expect drawn_wraps(second, within: ".knot-card") == "RLC"
  expect first.is_visible("4 so far") and second.is_visible("4 so far")
}

test "the last knot of the career wins the crown, and play goes on" {
  set_time_limit(120s)
  tab = open_game_with("{codes_up_to(8)} LCLCRCLRC")
  tie_knot(tab, "LCRCLCRLC")
  tab.press("space")
  wait(1s)
  expect tab.is_visible("Promoted to Sovereign!")
  tab.press("escape")
  wrap(tab, "R")
  expect tab.has_text(css(".terms"), "Every dream has come true") and drawn_wraps(tab) == "R"
}
