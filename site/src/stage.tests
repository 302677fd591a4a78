import test_tabs { BrowserTab, css, wait }
import ./knot { Region }
import ./player { drawn_wraps, mood, open_game, tuck, untie, wait_for_swing, wrap }

with test_tabs

// How far an element is drawn turned to the right, in degrees.
fn drawn_angle(tab: BrowserTab, selector: Str) -> F64 {
  transform = tab.attribute(css(selector), "transform") else panic("{selector} has no transform")
  degrees = transform.strip_prefix("translate(0 34) rotate(")?.strip_suffix(")")?.to_float()
  -(degrees else panic("{selector} doesn't turn about the pivot: {transform}"))
}

// How far the lit slice reaches on each side of its middle, read from its outline's first corner.
fn lit_half_width(tab: BrowserTab) -> F64 {
  outline = tab.attribute(css(".region.aimed path"), "d") else panic("no slice is lit")
  corner = outline.cut('A').0.strip_prefix("M0 0L") else panic("{outline} isn't a slice")
  numbers = corner.words().list().filter_map(word => word.to_float())
  (numbers[0] / numbers[1]).atan().to_degrees().abs()
}

test "presses wrap over and under, a long one tucks, and the next begins again" {
  tab = open_game()
  wrap(tab, "LRC")
  expect drawn_wraps(tab) == "LRC"
  expect tab.attribute(css(".necktie [data-layer=under]"), "data-region") == "right"
  tuck(tab)
  expect mood(tab) == "proud" and drawn_wraps(tab) == "LRC"
  tab.press("space")
  expect mood(tab) == "peaceful" and drawn_wraps(tab) == ""
}

test "the end and the lit region are on the side of the screen that they're named for" {
  tab = open_game()
  stage = tab.bounding_box(css("#stage"))
  (region, sign) = each((Region.left, -1.0), (Region.right, 1.0))
  wait_for_swing(tab, region)
  for part in [".blade", ".region.aimed"] {
    box = tab.bounding_box(css(part))
    expect (box.x + box.width / 2.0 - stage.x - stage.width / 2.0).sign() == sign
  }
}

test "all through a swing, the end is drawn inside the one slice that's lit" {
  set_time_limit(120s)
  tab = open_game()
  tab.set_frame_rate(50)
  expect lit_half_width(tab).round() == 20.0
  for _ in 0..190 {
    wait(20ms)
    expect tab.count(css(".region.aimed")) == 1
    expect (drawn_angle(tab, ".blade") - drawn_angle(tab, ".region.aimed")).abs() <= 20.0
  }
}

test "a press within two degrees of an edge wraps on the side of it where the end is drawn" {
  set_time_limit(120s)
  (angle, code) = each((-21.0, "L"), (-19.0, "C"), (19.0, "C"), (21.0, "R"))
  tab = open_game()
  tab.set_frame_rate(50)
  for _ in 0..190 {
    if (drawn_angle(tab, ".blade") - angle).abs() < 1.0 { break }
    wait(20ms)
  }

  expect (drawn_angle(tab, ".blade") - angle).abs() < 1.0
  tab.press("space")
  expect drawn_wraps(tab) == code
}

test "a repeat and two slipped tucks wake the owner" {
  tab = open_game()
  wrap(tab, "LL")
  expect mood(tab) == "troubled" and drawn_wraps(tab) == "L"
  tuck(tab)
  expect mood(tab) == "peeking"
  tuck(tab)
  expect mood(tab) == "awake"
}

test "after a gap in the frames, the swing goes on from where it was" {
  tab = open_game()
  wait(950ms)  // This is the top of the swing to the left, and 1.9 s later is that to the right.
  tab.hide()
  wait(1900ms)
  tab.show()
  wait(100ms)
  expect drawn_angle(tab, ".blade") < -40.0
}

test "the advice says when the cloth has run out, and Untie begins the next try" {
  tab = open_game()
  wrap(tab, "LRLR")
  expect tab.has_text(css(".advice"), "The cloth ran out")
  untie(tab)
  wrap(tab, "C")
  expect drawn_wraps(tab) == "C"
}

test "the last wrap's region is barred, and a ring fills during a long press" {
  tab = open_game()
  wrap(tab, "LR")
  expect tab.texts(css(".region text")) == ["Left", "Center", "Just wrapped"]
  expect tab.count(css(".ring")) == 0
  tab.key_down("space")
  wait(300ms)
  expect tab.count(css(".ring")) == 1
  wait(400ms)
  expect tab.count(css(".ring")) == 0
}
