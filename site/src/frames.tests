import test_tabs { css, wait }
import ./attempt { Attempt, Move }
import ./player { drawn_wraps, open_game, untie, wrap }

with test_tabs

test "a press of a second tucks on a screen that draws four frames a second" {
  tab = open_game()
  wrap(tab, "LRC")
  tab.set_frame_rate(4)
  tab.key_down("space")
  wait(1s)
  tab.key_up("space")
  expect tab.is_visible("Stirs: 0 of 3") and tab.is_visible("New discovery!")
}

test "at any frame rate, a press tries the tuck just when it lasts 0.55 s" {
  set_time_limit(120s)
  tab = open_game()
  frame_rate = each(4, 7, 12, 60)
  tab.set_frame_rate(frame_rate)
  is_key = each(true, false)
  tab.hover(css("#stage"))
  for delay in [10ms, 80ms, 135ms] {
    for length in [20ms, 490ms, 545ms, 555ms, 900ms] {
      wait(delay)
      if is_key { tab.key_down("space") } else { tab.pointer_down() }
      wait(length)
      if is_key { tab.key_up("space") } else { tab.pointer_up() }

      // A tuck slips on a tie that has no wraps.
      (wraps, stirs) = if length < 550ms { (1, 0) } else { (0, 1) }
      expect drawn_wraps(tab).size == wraps and tab.is_visible("Stirs: {stirs} of 3")

      // A rest is slower when frames are few.
      untie(tab, waiting: if frame_rate < 10 { 1500ms } else { 500ms })
      tab.hover(css("#stage"))
    }
  }
}

// This has no page, since the test browsers draw a frame just before every press.
test "a press that begins between two frames is timed from when it began" {
  began = each(90.0, 60.0, 10.0)
  (length, expected) =
    each((520.0, Move.wrapped(:center)), (545.0, Move.wrapped(:center)), (650.0, Move.slipped))
  var trial = Attempt(:interview), now = 100.0, move: Move? = none
  trial.press()
  while move is none and now <= began + length {
    move = trial.advance(frame_seconds(now - 100.0, now, began))
    expect move is not none or (trial.press_seconds() - (now - began) / 1000.0).abs() < 1.0e-9
    now += 100.0
  }

  expect (move else trial.release()) == expected
  expect trial.stirs == (if expected == :slipped { 1 } else { 0 })
}
