import test_tabs { css, wait }
import ./player { drawn_wraps, mood, open_game, tuck, untie, wait_for_swing, wrap }

with test_tabs

test "Enter wraps as Space does, and other keys don't" {
  tab = open_game()
  for key in ["a", "left", "escape"] { tab.press(key) }
  expect drawn_wraps(tab) == ""
  tab.press("enter")
  expect drawn_wraps(tab) == "C"
}

test "Space, pressed to page through the rules, leaves the knot alone" {
  set_time_limit(120s)
  tab = open_game()
  tab.resize(1280, 600)
  wrap(tab, "LR")
  tab.click("Rules")
  stage = tab.bounding_box(css("#stage"))
  expect stage.y + stage.height < 0.0
  for _ in 0..3 { tuck(tab) }
  expect mood(tab) == "peaceful" and drawn_wraps(tab) == "LR"
}

test "wherever the page and the focus are, a key wraps just when a third of the stage shows" {
  set_time_limit(120s)
  tab = open_game()
  tab.resize(1280, 600)
  (key, has_focus) = each(("space", false), ("enter", true))
  for (share, wraps) in [(0.9, 1), (0.4, 1), (0.25, 0), (-0.2, 0)] {
    untie(tab)
    if not has_focus { tab.click(css("h1")) }
    stage = tab.bounding_box(css("#stage"))
    tab.scroll_by(css("#stage"), 0.0, stage.y + (1.0 - share) * stage.height)
    wait(100ms)
    tab.press(key)
    expect (share, drawn_wraps(tab).size) == (share, wraps)
  }
}

test "Ctrl+Space and Alt+Enter wrap nothing, but Ctrl doesn't spoil a press that has begun" {
  tab = open_game()
  for keys in ["ctrl+space", "alt+enter"] { tab.press(keys) }
  expect drawn_wraps(tab) == ""
  wait_for_swing(tab, :left)
  tab.key_down("space")
  tab.key_down("ctrl")
  wait(200ms)
  tab.key_up("space")
  expect drawn_wraps(tab) == "L"
}

test "a key presses just if Ctrl, Alt and Meta are up as it goes down, whatever comes after" {
  set_time_limit(120s)
  key = each("space", "enter")
  modifier = each("ctrl", "alt", "meta", "shift")
  tab = open_game()
  for (is_first, has_focus) in [(true, true), (true, false), (false, true), (false, false)] {
    for (length, outcome) in [(100ms, (1, "peaceful")), (400ms, (0, "troubled"))] {
      if not has_focus { tab.click(css("h1")) }
      if is_first { tab.key_down(modifier) }
      tab.key_down(key)
      wait(length)
      if is_first { tab.key_up(modifier) } else { tab.key_down(modifier) }
      tab.key_repeat(key)
      wait(length)
      tab.key_up(key)
      if not is_first { tab.key_up(modifier) }

      (wraps, expected_mood) = if is_first and modifier != "shift" {
        (0, "peaceful")
      } else {
        outcome
      }

      expect drawn_wraps(tab).size == wraps and mood(tab) == expected_mood
      untie(tab)
    }
  }
}
