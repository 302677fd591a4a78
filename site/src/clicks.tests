import test_tabs { BrowserTab, css, wait }
import ./helpers { codes_up_to }
import ./player {
  announced, attend, clerks_knots, drawn_wraps, leave, open_game_with, wait_for_swing, wrap,
}

with test_tabs

// A place in the window, which stays where it is however the page moves.
type Spot { x: F64, y: F64 }

fn middle_of(tab: BrowserTab, target: Str) -> Spot {
  box = tab.bounding_box(target)
  Spot { x: box.x + box.width / 2.0, y: box.y + box.height / 2.0 }
}

fn scrolled(tab: BrowserTab) -> F64 { -tab.bounding_box(css("html")).y }

fn scroll_down(tab: BrowserTab, pixels: F64) {
  tab.scroll_by(css("html"), 0.0, pixels)
  wait(500ms)
}

// Scrolls until the target's middle is level with `spot`, which then has to be on the target.
fn bring_to(tab: BrowserTab, target: Str, spot: Spot) {
  scroll_down(tab, middle_of(tab, target).y - spot.y)
  box = tab.bounding_box(target)
  expect box.x < spot.x < box.x + box.width and box.y < spot.y < box.y + box.height
}

type Pointer = mouse | finger

fn click_at(tab: BrowserTab, spot: Spot, pointer: Pointer = :mouse) {
  y = spot.y + scrolled(tab)
  match pointer {
    :mouse => {
      tab.point_at(css("html"), spot.x, y)
      tab.pointer_down()
      tab.pointer_up()
    }
    :finger => {
      tab.finger_down(css("html"), spot.x, y)
      tab.finger_up()
    }
  }
}

fn double_click_at(tab: BrowserTab, spot: Spot, pointer: Pointer = :mouse) {
  click_at(tab, spot, pointer: pointer)
  wait(120ms)
  click_at(tab, spot, pointer: pointer)
}

test "after a double click on Attend, Space wraps, although Leave came up under the pointer" {
  set_time_limit(120s)
  tab = open_game_with(codes_up_to(9))
  tab.resize(1366, 650)
  attend(tab, :coronation)
  spot = Spot { ..middle_of(tab, "Leave"), x: tab.bounding_box("Leave").x + 10.0 }
  leave(tab)
  bring_to(tab, "Attend The Coronation", spot)
  double_click_at(tab, spot)
  wait(1s)
  wrap(tab, "L")
  expect drawn_wraps(tab) == "L" and announced(tab) is none
  tab.click("Leave")
  wait(200ms)
  expect announced(tab) == "You left early"
}

test "after a double click on a tile, Space wraps, although Guide me came up under the pointer" {
  set_time_limit(120s)
  tab = open_game_with(clerks_knots)
  spot = middle_of(tab, css(".invitation button"))
  tab.click(css("[role=tab]", showing: "5 wraps"))
  bring_to(tab, "Guide me through RCRLC", spot)
  double_click_at(tab, spot)
  wait(1s)
  wrap(tab, "R")
  expect drawn_wraps(tab) == "R" and tab.texts(css(".slots b")).join("") == "RCRLC"
}

type BookClick = close_up | empty_part | disabled_tile

test "after a click in the book, Space wraps, and neither opens nor scrolls anything" {
  set_time_limit(120s)
  book_click = each(BookClick.all)
  tab = open_game_with(clerks_knots)
  attend(tab)
  scroll_down(tab, 400.0)
  tile = middle_of(tab, "RLC, not yet tied")
  match book_click {
    :close_up => {
      tab.click("The Oriental")
      wait(600ms)
      tab.click("Close")
    }
    :empty_part => click_at(tab, Spot { ..tile, x: 900.0 })
    :disabled_tile => click_at(tab, tile)
  }

  expect scrolled(tab) == 400.0
  scroll_down(tab, -400.0)
  wrap(tab, "L")
  expect drawn_wraps(tab) == "L" and tab.count(css("dialog")) == 0 and scrolled(tab) == 0.0
}

test "a tile that's reached by Tab keeps its keys" {
  set_time_limit(120s)
  tab = open_game_with(clerks_knots)
  if each(false, true) { tab.click(css("h1")) }
  for _ in 0..20 {
    if not tab.is_focused("The Oriental") { tab.press("tab") }
  }

  tab.press("enter")
  expect tab.is_visible("Discovery no. 3")
  tab.press("escape")
  wait(500ms)
  expect tab.is_focused("The Oriental")
  tab.press("space")
  expect tab.is_visible("Discovery no. 3") and drawn_wraps(tab) == ""
}
