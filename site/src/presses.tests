import test_tabs { css, wait }
import ./player { drawn_wraps, mood, move_to_chromium, open_game, untie, wait_for_swing, wrap }

with test_tabs

test "a held key tries one tuck, however long it repeats" {
  tab = open_game()
  tab.key_down("space")
  for _ in 0..6 {
    wait(500ms)
    tab.key_repeat("space")
  }

  tab.key_up("space")
  expect mood(tab) == "troubled" and drawn_wraps(tab) == ""
}

test "a press straight after a try ends doesn't sweep its result away" {
  tab = open_game()
  wrap(tab, "LRC")
  tab.key_down("space")
  wait(700ms)
  tab.key_up("space")
  tab.press("space")
  expect mood(tab) == "proud" and drawn_wraps(tab) == "LRC"
}

test "a click doesn't cut short a key's long press" {
  tab = open_game()
  wrap(tab, "RLC")
  tab.key_down("space")
  wait(300ms)
  tab.click(css("#stage"))
  wait(400ms)
  expect mood(tab) == "proud"
}

test "a second finger doesn't cut short the first one's long press" {
  tab = open_game()
  tab.finger_down(css("#stage"), 200.0, 200.0)
  tab.finger_down(css("#stage"), 300.0, 200.0, finger: 2)
  tab.finger_up(finger: 2)
  wait(1s)
  expect mood(tab) == "troubled" and drawn_wraps(tab) == ""
}

test "an interrupted touch doesn't cut short a key's long press" {
  set_time_limit(120s)
  tab = open_game()
  wrap(tab, "LRC")
  tab.key_down("space")
  tab.finger_down(css("#stage"), 200.0, 200.0)
  tab.cancel_touch()
  wait(1s)
  expect mood(tab) == "proud"
}

type Meddling = other_key | click | tap | interrupted_touch

test "whatever another input does meanwhile, a long press tries its one tuck" {
  set_time_limit(120s)
  tab = open_game()
  is_key = each(true, false)
  for meddling in Meddling.all {
    if meddling == :click and not is_key { continue }  // There's only one mouse.
    tab.hover(css("#stage"))
    if is_key { tab.key_down("space") } else { tab.pointer_down() }
    wait(200ms)
    match meddling {
      :other_key => tab.press("enter")
      :click => tab.click(css("#stage"))
      :tap => tab.tap(css("#stage"))
      :interrupted_touch => {
        tab.finger_down(css("#stage"), 200.0, 200.0)
        tab.cancel_touch()
      }
    }

    wait(500ms)
    if is_key { tab.key_up("space") } else { tab.pointer_up() }
    expect (meddling, mood(tab), drawn_wraps(tab)) == (meddling, some("troubled"), "")
    untie(tab)
  }
}

test "an interrupted touch does nothing, and the next one works" {
  tab = open_game()
  tab.finger_down(css("#stage"), 200.0, 200.0)
  tab.cancel_touch()
  wait(1s)
  wait_for_swing(tab, :right)
  tab.tap(css("#stage"))
  expect mood(tab) == "peaceful" and drawn_wraps(tab) == "R"
}

test "leaving the tab in the middle of a press drops the press" {
  tab = open_game()
  tab.key_down("space")
  tab.hide()
  tab.show()
  wait(1s)
  tab.key_up("space")
  expect mood(tab) == "peaceful" and drawn_wraps(tab) == ""
}

test "leaving the window in the middle of a press drops the press, although the page still shows" {
  set_time_limit(120s)
  tab = open_game()
  move_to_chromium(tab)  // Only Chromium has a window to leave.
  tab.key_down("space")

  // Five controls come before the stage, and the sixth step leaves the page.
  (steps, expected) = each((5, "troubled"), (6, "peaceful"))
  for _ in 0..steps { tab.press("shift+tab") }
  wait(1s)
  expect mood(tab) == expected
}
