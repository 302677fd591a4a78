import test_tabs { BrowserTab, css, wait }
import ./knot { Region }
import ./player {
  drawn_wraps, mood, move_to_chromium, open_game, tuck, untie, wait_for_swing, wrap,
}

with test_tabs

// How far an element is drawn turned to the right, in degrees.
fn drawn_angle(tab: BrowserTab, selector: Str) -> F64 {
  transform = tab.attribute(css(selector), "transform") else panic("{selector} has no transform")
  degrees = transform.strip_prefix("translate(0 34) rotate(")?.strip_suffix(")")?.to_float()
  -(degrees else panic("{selector} doesn't turn about the pivot: {transform}"))
}

// How far the lit slice reaches on each side of its middle, read from its outline's first corner.
fn lit_half_width(tab: BrowserTab) -> F64 {
  outline = tab.attribute(css(".region.aimed path"), "d") else panic("no slice is lit")
  corner = outline.cut('A').0.strip_prefix("M0 0L") else panic("{outline} isn't a slice")
  numbers = corner.words().list().filter_map(word => word.to_float())
  (numbers[0] / numbers[1]).atan().to_degrees().abs()
}

test "presses wrap over and under, a long one tucks, and the next begins again" {
  tab = open_game()
  wrap(tab, "LRC")
  expect drawn_wraps(tab) == "LRC"
  expect tab.attribute(css(".necktie [data-layer=under]"), "data-region") == "right"
  tuck(tab)
  expect mood(tab) == "proud" and drawn_wraps(tab) == "LRC"
  tab.press("space")
  expect mood(tab) == "peaceful" and drawn_wraps(tab) == ""
}

test "the end and the lit region are on the side of the screen that they're named for" {
  tab = open_game()
  stage = tab.bounding_box(css("#stage"))
  (region, sign) = each((Region.left, -1.0), (Region.right, 1.0))
  wait_for_swing(tab, region)
  for part in [".blade", ".region.aimed"] {
    box = tab.bounding_box(css(part))
    expect (box.x + box.width / 2.0 - stage.x - stage.width / 2.0).sign() == sign
  }
}

test "all through a swing, the end is drawn inside the one slice that's lit" {
  set_time_limit(120s)
  tab = open_game()
  tab.set_frame_rate(50)
  expect lit_half_width(tab).round() == 20.0
  for _ in 0..190 {
    wait(20ms)
    expect tab.count(css(".region.aimed")) == 1
    expect (drawn_angle(tab, ".blade") - drawn_angle(tab, ".region.aimed")).abs() <= 20.0
  }
}

test "a press within two degrees of an edge wraps on the side of it where the end is drawn" {
  set_time_limit(120s)
  (angle, code) = each((-21.0, "L"), (-19.0, "C"), (19.0, "C"), (21.0, "R"))
  tab = open_game()
  tab.set_frame_rate(50)
  for _ in 0..190 {
    if (drawn_angle(tab, ".blade") - angle).abs() < 1.0 { break }
    wait(20ms)
  }

  expect (drawn_angle(tab, ".blade") - angle).abs() < 1.0
  tab.press("space")
  expect drawn_wraps(tab) == code
}

test "a repeat and two slipped tucks wake the owner" {
  tab = open_game()
  wrap(tab, "LL")
  expect mood(tab) == "troubled" and drawn_wraps(tab) == "L"
  tuck(tab)
  expect mood(tab) == "peeking"
  tuck(tab)
  expect mood(tab) == "awake"
}

test "a held key tries one tuck, however long it repeats" {
  tab = open_game()
  tab.key_down("space")
  for _ in 0..6 {
    wait(500ms)
    tab.key_repeat("space")
  }

  tab.key_up("space")
  expect mood(tab) == "troubled" and drawn_wraps(tab) == ""
}

test "Enter wraps as Space does, and other keys don't" {
  tab = open_game()
  for key in ["a", "left", "escape"] { tab.press(key) }
  expect drawn_wraps(tab) == ""
  tab.press("enter")
  expect drawn_wraps(tab) == "C"
}

test "after a gap in the frames, the swing goes on from where it was" {
  tab = open_game()
  wait(950ms)  // This is the top of the swing to the left, and 1.9 s later is that to the right.
  tab.hide()
  wait(1900ms)
  tab.show()
  wait(100ms)
  expect drawn_angle(tab, ".blade") < -40.0
}

test "a press straight after a try ends doesn't sweep its result away" {
  tab = open_game()
  wrap(tab, "LRC")
  tab.key_down("space")
  wait(700ms)
  tab.key_up("space")
  tab.press("space")
  expect mood(tab) == "proud" and drawn_wraps(tab) == "LRC"
}

test "a click doesn't cut short a key's long press" {
  tab = open_game()
  wrap(tab, "RLC")
  tab.key_down("space")
  wait(300ms)
  tab.click(css("#stage"))
  wait(400ms)
  expect mood(tab) == "proud"
}

test "a second finger doesn't cut short the first one's long press" {
  tab = open_game()
  tab.finger_down(css("#stage"), 200.0, 200.0)
  tab.finger_down(css("#stage"), 300.0, 200.0, finger: 2)
  tab.finger_up(finger: 2)
  wait(1s)
  expect mood(tab) == "troubled" and drawn_wraps(tab) == ""
}

test "an interrupted touch doesn't cut short a key's long press" {
  set_time_limit(120s)
  tab = open_game()
  wrap(tab, "LRC")
  tab.key_down("space")
  tab.finger_down(css("#stage"), 200.0, 200.0)
  tab.cancel_touch()
  wait(1s)
  expect mood(tab) == "proud"
}

type Meddling = other_key | click | tap | interrupted_touch

test "whatever another input does meanwhile, a long press tries its one tuck" {
  set_time_limit(120s)
  tab = open_game()
  is_key = each(true, false)
  for meddling in Meddling.all {
    if meddling == :click and not is_key { continue }  // There's only one mouse.
    tab.hover(css("#stage"))
    if is_key { tab.key_down("space") } else { tab.pointer_down() }
    wait(200ms)
    match meddling {
      :other_key => tab.press("enter")
      :click => tab.click(css("#stage"))
      :tap => tab.tap(css("#stage"))
      :interrupted_touch => {
        tab.finger_down(css("#stage"), 200.0, 200.0)
        tab.cancel_touch()
      }
    }

    wait(500ms)
    if is_key { tab.key_up("space") } else { tab.pointer_up() }
    expect (meddling, mood(tab), drawn_wraps(tab)) == (meddling, some("troubled"), "")
    untie(tab)
  }
}

test "an interrupted touch does nothing, and the next one works" {
  tab = open_game()
  tab.finger_down(css("#stage"), 200.0, 200.0)
  tab.cancel_touch()
  wait(1s)
  wait_for_swing(tab, :right)
  tab.tap(css("#stage"))
  expect mood(tab) == "peaceful" and drawn_wraps(tab) == "R"
}

test "Space, pressed to page through the rules, leaves the knot alone" {
  set_time_limit(120s)
  tab = open_game()
  tab.resize(1280, 600)
  wrap(tab, "LR")
  tab.click("Rules")
  stage = tab.bounding_box(css("#stage"))
  expect stage.y + stage.height < 0.0
  for _ in 0..3 { tuck(tab) }
  expect mood(tab) == "peaceful" and drawn_wraps(tab) == "LR"
}

test "wherever the page and the focus are, a key wraps just when a third of the stage shows" {
  set_time_limit(120s)
  tab = open_game()
  tab.resize(1280, 600)
  (key, has_focus) = each(("space", false), ("enter", true))
  for (share, wraps) in [(0.9, 1), (0.4, 1), (0.25, 0), (-0.2, 0)] {
    untie(tab)
    if not has_focus { tab.click(css("h1")) }
    stage = tab.bounding_box(css("#stage"))
    tab.scroll_by(css("#stage"), 0.0, stage.y + (1.0 - share) * stage.height)
    wait(100ms)
    tab.press(key)
    expect (share, drawn_wraps(tab).size) == (share, wraps)
  }
}

test "the advice says when the cloth has run out, and Untie begins the next try" {
  tab = open_game()
  wrap(tab, "LRLR")
  expect tab.has_text(css(".advice"), "The cloth ran out")
  untie(tab)
  wrap(tab, "C")
  expect drawn_wraps(tab) == "C"
}

test "leaving the tab in the middle of a press drops the press" {
  tab = open_game()
  tab.key_down("space")
  tab.hide()
  tab.show()
  wait(1s)
  tab.key_up("space")
  expect mood(tab) == "peaceful" and drawn_wraps(tab) == ""
}

test "leaving the window in the middle of a press drops the press, although the page still shows" {
  set_time_limit(120s)
  tab = open_game()
  move_to_chromium(tab)  // Only Chromium has a window to leave.
  tab.key_down("space")

  // Five controls come before the stage, and the sixth step leaves the page.
  (steps, expected) = each((5, "troubled"), (6, "peaceful"))
  for _ in 0..steps { tab.press("shift+tab") }
  wait(1s)
  expect mood(tab) == expected
}

test "the last wrap's region is barred, and a ring fills during a long press" {
  tab = open_game()
  wrap(tab, "LR")
  expect tab.texts(css(".region text")) == ["Left", "Center", "Just wrapped"]
  expect tab.count(css(".ring")) == 0
  tab.key_down("space")
  wait(300ms)
  expect tab.count(css(".ring")) == 1
  wait(400ms)
  expect tab.count(css(".ring")) == 0
}

test "Ctrl+Space and Alt+Enter wrap nothing, but Ctrl doesn't spoil a press that has begun" {
  tab = open_game()
  for keys in ["ctrl+space", "alt+enter"] { tab.press(keys) }
  expect drawn_wraps(tab) == ""
  wait_for_swing(tab, :left)
  tab.key_down("space")
  tab.key_down("ctrl")
  wait(200ms)
  tab.key_up("space")
  expect drawn_wraps(tab) == "L"
}

test "a key presses just if Ctrl, Alt and Meta are up as it goes down, whatever comes after" {
  set_time_limit(120s)
  key = each("space", "enter")
  modifier = each("ctrl", "alt", "meta", "shift")
  tab = open_game()
  for (is_first, has_focus) in [(true, true), (true, false), (false, true), (false, false)] {
    for (length, outcome) in [(100ms, (1, "peaceful")), (400ms, (0, "troubled"))] {
      if not has_focus { tab.click(css("h1")) }
      if is_first { tab.key_down(modifier) }
      tab.key_down(key)
      wait(length)
      if is_first { tab.key_up(modifier) } else { tab.key_down(modifier) }
      tab.key_repeat(key)
      wait(length)
      tab.key_up(key)
      if not is_first { tab.key_up(modifier) }

      (wraps, expected_mood) = if is_first and modifier != "shift" {
        (0, "peaceful")
      } else {
        outcome
      }

      expect drawn_wraps(tab).size == wraps and mood(tab) == expected_mood
      untie(tab)
    }
  }
}
