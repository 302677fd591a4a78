import test_tabs { BrowserTab, css, open_tab, wait }
import ./helpers { codes_up_to }
import ./knot { Region }
import ./player {
  announced, attend, clerks_knots, drawn_wraps, is_untouched, leave, mood, move_to_chromium,
  next_try, open_game, open_game_with, tie_knot, wait_for_swing, wrap,
}

with test_tabs

// A place in the window, which stays where it is however the page moves.
type Spot { x: F64, y: F64 }

fn middle_of(tab: BrowserTab, target: Str) -> Spot {
  box = tab.bounding_box(target)
  Spot { x: box.x + box.width / 2.0, y: box.y + box.height / 2.0 }
}

fn scrolled(tab: BrowserTab) -> F64 { -tab.bounding_box(css("html")).y }

fn scroll_down(tab: BrowserTab, pixels: F64) {
  tab.scroll_by(css("html"), 0.0, pixels)
  wait(500ms)
}

// Scrolls until the target's middle is level with `spot`, which then has to be on the target.
fn bring_to(tab: BrowserTab, target: Str, spot: Spot) {
  scroll_down(tab, middle_of(tab, target).y - spot.y)
  box = tab.bounding_box(target)
  expect box.x < spot.x < box.x + box.width and box.y < spot.y < box.y + box.height
}

type Pointer = mouse | finger

fn click_at(tab: BrowserTab, spot: Spot, pointer: Pointer = :mouse) {
  y = spot.y + scrolled(tab)
  match pointer {
    :mouse => {
      tab.point_at(css("html"), spot.x, y)
      tab.pointer_down()
      tab.pointer_up()
    }
    :finger => {
      tab.finger_down(css("html"), spot.x, y)
      tab.finger_up()
    }
  }
}

// Two separate clicks wouldn't have a double click's count.
fn double_click_at(tab: BrowserTab, spot: Spot) {
  tab.point_at(css("html"), spot.x, spot.y + scrolled(tab))
  tab.double_click(css("html"))
}

// All that a click can give the focus to, or land on in place of that.
const clickable = "a, button:not(#stage), [tabindex]:not(main), h1, #rules"

// Starts over with a guide or an evening, and clicks near a corner of one of the things that can be
// clicked. Gives false if there aren't that many.
fn click_one(tab: BrowserTab, index: Int, pointer: Pointer, is_out: Bool) -> Bool {
  tab.visit("/")
  tab.click(if is_out { "Attend The Job Interview" } else { "Guide me through RLC" })
  wait(600ms)
  box = tab.bounding_boxes(css(clickable)).get(index) else return false
  scroll_down(tab, max(0.0, box.y - 400.0))
  click_at(tab, Spot { x: box.x + 8.0, y: box.y + 6.0 - scrolled(tab) }, pointer: pointer)
  true
}

// A double click on the stage.

test "a double click wraps once, and a right click doesn't wrap" {
  tab = open_game()
  tab.right_click(css("#stage"))
  wait_for_swing(tab, :right)
  tab.double_click(css("#stage"))
  expect mood(tab) == "peaceful" and drawn_wraps(tab) == "R"
}

test "a double click to go on begins a clean try, and a press half a second later wraps" {
  tab = open_game()
  tie_knot(tab, "LRC")
  tab.double_click(css("#stage"))
  expect is_untouched(tab) and tab.count(css(".knot-card")) == 0
  wait(500ms)
  tab.click(css("#stage"))
  expect drawn_wraps(tab) == "C"
}

test "a double click on the stage does what its first half does, even if that's nothing" {
  // The wrap's rest ends after 0.4 s, so the last two of these have a half on each side of that.
  (delay, stirs) = each((420ms, 1), (100ms, 0), (300ms, 0), (380ms, 0))
  tab = open_game()
  tab.set_frame_rate(60)
  tab.press("space")
  wait(delay)
  for _ in 0..2 {
    tab.click(css("#stage"))
    wait(120ms)
  }

  expect drawn_wraps(tab) == "C" and tab.is_visible("Stirs: {stirs} of 3")
}

test "of three quick clicks on the stage, the second does nothing and the third is a press" {
  (clicks, stirs) = each((2, 0), (3, 1))
  tab = open_game()
  tab.set_frame_rate(60)
  wait_for_swing(tab, :left)
  for _ in 0..clicks {
    tab.click(css("#stage"))
    wait(300ms)
  }

  expect drawn_wraps(tab) == "L" and tab.is_visible("Stirs: {stirs} of 3")
}

test "a long press straight after a click on the stage still tucks" {
  tab = open_game()
  wrap(tab, "LR")
  wait_for_swing(tab, :center)
  tab.click(css("#stage"))
  wait(120ms)
  tab.hover(css("#stage"))
  tab.pointer_down()
  wait(700ms)
  tab.pointer_up()
  expect tab.is_visible("New discovery!")
}

// A double click that begins elsewhere.

test "whatever is clicked or tapped, a second half that lands on the stage does nothing" {
  set_time_limit(5m)
  pointer = each(Pointer.all)
  tab = open_game_with(clerks_knots)
  var index = 0
  while click_one(tab, index, pointer, false) {
    wait(120ms)
    if tab.count(css("dialog")) == 0 {
      if pointer == :mouse { tab.click(css("#stage")) } else { tab.tap(css("#stage")) }
    }

    expect (index, drawn_wraps(tab)) == (index, "")
    index += 1
  }

  expect index >= 20
}

test "a double click on Guide me leaves the guided knot to be begun" {
  set_time_limit(120s)
  tab = open_game()

  // The first click scrolls the stage to where the tile was.
  tab.hover("Guide me through LRC")
  move_to_chromium(tab)  // Only Chromium scrolls.
  for _ in 0..2 {
    tab.pointer_down()
    tab.pointer_up()
    wait(100ms)
  }

  expect is_untouched(tab) and tab.is_visible("For the Oriental, press as the tie swings left.")
}

test "a double tap on Stop guiding leaves the knot alone, although the stage comes up under it" {
  set_time_limit(120s)
  region = each(Region.left, Region.right)
  tab = open_game()
  tab.resize(390, 800)
  tab.tap(css(".invitation button"))
  wait(500ms)
  wrap(tab, "L")
  scroll_down(tab, 300.0)
  spot = middle_of(tab, "Stop guiding")
  wait_for_swing(tab, :center)
  wait_for_swing(tab, region)
  click_at(tab, spot, pointer: :finger)
  wait(120ms)
  stage = tab.bounding_box(css("#stage"))
  expect stage.y < spot.y < stage.y + stage.height
  click_at(tab, spot, pointer: :finger)
  expect drawn_wraps(tab) == "L" and tab.is_visible("Stirs: 0 of 3")
  expect not tab.is_visible("Stop guiding")
}

test "a double tap on a notice's Dismiss doesn't press the stage that's under it" {
  set_time_limit(120s)
  tab = open_game()
  tab.resize(800, 360)
  tab.set_storage_full(true)
  tie_knot(tab, "LRC")
  next_try(tab)
  wrap(tab, "L")
  spot = middle_of(tab, "Dismiss")
  expect tab.bounding_box("Dismiss").overlaps(tab.bounding_box(css("#stage")))
  for _ in 0..2 {
    click_at(tab, spot, pointer: :finger)
    wait(120ms)
  }

  expect drawn_wraps(tab) == "L"
    and tab.is_visible("Stirs: 0 of 3")
    and not tab.is_visible("Dismiss")
}

type Uncovering = collection_link | evenings_link | rules_link | beside_a_close_up

test "whatever a click moves out of the way, its second half doesn't press the stage" {
  set_time_limit(120s)
  uncovering = each(Uncovering.all)
  tab = open_game_with("LRC")

  // The page has just enough room to scroll the stage up to where the links were.
  page_height = tab.bounding_box(css("main")).height.to_int() else panic("the page has no height")
  tab.resize(1280, page_height - 90)
  if uncovering == :beside_a_close_up { tab.click("The Oriental") }
  match uncovering {
    :collection_link => tab.hover("Collection: 1")
    :evenings_link => tab.hover("Evenings")
    :rules_link => tab.hover("Rules")
    :beside_a_close_up => {
      // The dialog is centered in the window, which may put all of it below the stage.
      rise = tab.bounding_box(css("dialog")).y - tab.bounding_box(css("#stage")).y
      tab.point_at(css("dialog"), -200.0, 100.0 - rise)
    }
  }

  // Only the third click is too late to be part of a double click.
  for (gap, wraps) in [(0ms, 0), (300ms, 0), (500ms, 1)] {
    wait(gap)
    tab.pointer_down()
    tab.pointer_up()
    expect (gap, drawn_wraps(tab).size) == (gap, wraps) and tab.is_visible("Stirs: 0 of 3")
  }
}

// Where a click leaves the focus.

test "whatever is clicked or tapped, the page stays put under Space and Enter, which work the tie" {
  set_time_limit(5m)
  (pointer, is_out, key) = each(
    (Pointer.mouse, false, "space"),
    (Pointer.mouse, true, "enter"),
    (Pointer.finger, true, "space"),
  )
  tab = open_game_with(clerks_knots)
  var index = 0
  while click_one(tab, index, pointer, is_out) {
    wait(200ms)
    if tab.count(css("dialog")) > 0 { tab.press("escape") }
    scroll_down(tab, -scrolled(tab))
    tab.press(key)
    expect (index, drawn_wraps(tab).size, tab.count(css("dialog")), scrolled(tab))
      == (index, 1, 0, 0.0)
    index += 1
  }

  expect index >= 20
}

test "after a double click on Attend, Space wraps, although Leave came up under the pointer" {
  set_time_limit(120s)
  (width, height) = each((1366, 650), (1280, 300))
  tab = open_game_with(codes_up_to(9))
  tab.resize(width, height)
  attend(tab, :coronation)
  spot = Spot { ..middle_of(tab, "Leave"), x: tab.bounding_box("Leave").x + 10.0 }
  leave(tab)
  bring_to(tab, "Attend The Coronation", spot)
  double_click_at(tab, spot)
  wait(1s)
  expect tab.count(css(".clock")) == 1 and announced(tab) is none
  wrap(tab, "L")
  expect drawn_wraps(tab) == "L" and announced(tab) is none
  tab.click("Leave")
  wait(200ms)
  expect announced(tab) == "You left early"
}

test "after a double click on a tile, Space wraps, although Guide me came up under the pointer" {
  set_time_limit(120s)
  tab = open_game_with(clerks_knots)
  spot = middle_of(tab, css(".invitation button"))
  tab.click(css("[role=tab]", showing: "5 wraps"))
  bring_to(tab, "Guide me through RCRLC", spot)
  double_click_at(tab, spot)
  wait(1s)
  wrap(tab, "R")
  expect drawn_wraps(tab) == "R" and tab.texts(css(".slots b")).join("") == "RCRLC"
}

type BookClick = close_up | empty_part | disabled_tile

test "after a click in the book, Space wraps, and neither opens nor scrolls anything" {
  set_time_limit(120s)
  book_click = each(BookClick.all)
  tab = open_game_with(clerks_knots)
  attend(tab)
  scroll_down(tab, 400.0)
  tile = middle_of(tab, "RLC, not yet tied")
  match book_click {
    :close_up => {
      tab.click("The Oriental")
      wait(600ms)
      tab.click("Close")
    }
    :empty_part => click_at(tab, Spot { ..tile, x: 900.0 })
    :disabled_tile => click_at(tab, tile)
  }

  expect scrolled(tab) == 400.0
  scroll_down(tab, -400.0)
  wrap(tab, "L")
  expect drawn_wraps(tab) == "L" and tab.count(css("dialog")) == 0 and scrolled(tab) == 0.0
}

test "after a click on a tab, the page stays where it is and Space wraps" {
  set_time_limit(120s)
  tab = open_game()
  tab.scroll_by(css("#stage"), 0.0, 300.0)
  for (label, code) in [("4 wraps", "L"), ("4 wraps", "R"), ("3 wraps", "C")] {
    stage = tab.bounding_box(css("#stage"))
    tab.click(css("[role=tab]", showing: label))
    wrap(tab, code)
    expect tab.has_text(css("[role=tab][aria-selected=true]"), label)
    expect stage.y < 0.0 and tab.bounding_box(css("#stage")) == stage
  }

  expect drawn_wraps(tab) == "LRC"
}

test "after a click on Sound, Space wraps and leaves the sound off" {
  tab = open_tab("/")
  tab.click("Sound")
  wrap(tab, "L")
  expect drawn_wraps(tab) == "L" and tab.attribute("Sound", "aria-pressed") == "false"
}

test "a click takes the keys back from a control that was reached by the keyboard" {
  set_time_limit(120s)
  tab = open_game_with(clerks_knots)
  tile = "The Oriental"
  if each(false, true) {
    tab.press_in(tile, "enter")
    tab.click("Close")
  } else {
    tab.press_in(css("[role=tabpanel]"), "shift")
    tab.right_click(tile)
  }

  scroll_down(tab, -scrolled(tab))
  wrap(tab, "L")
  expect drawn_wraps(tab) == "L" and tab.count(css("dialog")) == 0
}

// A control that's reached by the keyboard.

test "a tile that's reached by Tab keeps its keys" {
  set_time_limit(120s)
  tab = open_game_with(clerks_knots)
  if each(false, true) { tab.click(css("h1")) }
  for _ in 0..20 {
    if not tab.is_focused("The Oriental") { tab.press("tab") }
  }

  tab.press("enter")
  expect tab.is_visible("Discovery no. 3")
  tab.press("escape")
  wait(500ms)
  expect tab.is_focused("The Oriental")
  tab.press("space")
  expect tab.is_visible("Discovery no. 3") and drawn_wraps(tab) == ""
}

test "a tab that's reached by the keyboard keeps its keys" {
  tab = open_game()
  tab.press_in(css("[role=tab]", showing: "3 wraps"), "space")
  tab.press("right")
  expect tab.is_focused(css("[role=tab]", showing: "4 wraps")) and drawn_wraps(tab) == ""
}

test "an option that's reached by Tab is worked by Space and Enter, and keeps the focus" {
  set_time_limit(120s)
  tab = open_game()
  for _ in 0..20 {
    if not tab.is_focused("Slow swing") { tab.press("shift+tab") }
  }

  for (key, is_on) in [("space", "true"), ("enter", "false")] {
    tab.press(key)
    expect tab.attribute("Slow swing", "aria-pressed") == is_on
    expect tab.is_focused("Slow swing") and drawn_wraps(tab) == ""
  }
}
