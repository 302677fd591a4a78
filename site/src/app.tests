import test_tabs { css, wait }
import ./helpers { codes_up_to }
import ./player { attend, clerks_knots, open_game, open_game_with, tuck, wrap }

with test_tabs

test "a first knot goes as README.md shows" {
  tab = open_game()
  for (code, advice) in [
    ("L", "To finish, wrap right and then center."),
    ("R", "Wrap the center, and a tuck will hold."),
    ("C", "Now press and hold until the ring closes, to tuck."),
  ] {
    wrap(tab, code)
    expect tab.texts(css(".advice")) == [advice]
  }

  tuck(tab)
  expect tab.texts(css(".advice")) == ["It holds! Press to go on."]
  expect tab.texts(css(".result :is(.eyebrow, h3, .verdict)"))
    == ["New discovery!", "The Oriental", "Respectable: 75% symmetry"]
  expect tab.is_visible("Collection: 1")
}

test "a finger can win a promotion on a phone, with the sound on" {
  set_time_limit(120s)
  tab = open_game_with("LRLC CLRC")
  tab.resize(390, 800)
  tab.click("Sound")
  wrap(tab, "LRC")
  tab.finger_down(css("#stage"), 180.0, 300.0)
  wait(1500ms)
  tab.finger_up()
  expect tab.is_visible("New discovery!")
  tab.tap(css("#stage"))
  wait(1s)
  expect tab.is_visible("Promoted to Junior Clerk!")
}

test "the longest tie and the fullest page fit a small phone" {
  set_time_limit(120s)
  tab = open_game_with(codes_up_to(8))
  tab.resize(340, 700)
  tab.click(css("[role=tab]", showing: "9 wraps"))
  expect not tab.overflows_horizontally(css("html"))
  expect not tab.overflows_horizontally(css(".slots li"))

  // A guide that's chosen far down the page brings the stage back.
  tab.click("Guide me through RLRLRLRLC")
  expect 0.0 <= tab.bounding_box(css("#stage")).y < 200.0
}

test "the rules explain evenings" {
  tab = open_game_with("")
  expect tab.texts(css("#rules dt"))[5..] == [
    "Please each guest", "Read the request", "Meet the host", "Watch the clock", "Last the night",
    "Earn a medal",
  ]
}

test "random clicks and keys break nothing" {
  set_time_limit(180s)
  tab = open_game_with("LRC")
  tab.run_random_steps(30)
  expect tab.count(css("#stage")) == 1
}

test "random clicks and keys break no evening" {
  set_time_limit(180s)
  tab = open_game_with(clerks_knots)
  attend(tab)
  tab.run_random_steps(30)
  expect tab.count(css("#stage")) == 1
}
