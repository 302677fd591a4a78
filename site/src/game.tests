import json
import test_tabs { BrowserTab, css, wait }
import ./helpers { collection_of }
import ./player {
  clerks_knots, drawn_wraps, move_to_chromium, open_game, open_game_with, tie_knot, tuck, wrap,
}

with test_tabs

fn is_untouched(tab: BrowserTab) -> Bool {
  drawn_wraps(tab) == "" and tab.is_visible("Stirs: 0 of 3")
}

test "a double click to go on begins a clean try, and a press half a second later wraps" {
  tab = open_game()
  tie_knot(tab, "LRC")
  tab.double_click(css("#stage"))
  expect is_untouched(tab) and tab.count(css(".knot-card")) == 0
  wait(500ms)
  tab.click(css("#stage"))
  expect drawn_wraps(tab) == "C"
}

test "a double click on Guide me leaves the guided knot to be begun" {
  set_time_limit(120s)
  tab = open_game()

  // The first click scrolls the stage to where the tile was.
  tab.hover("Guide me through LRC")
  move_to_chromium(tab)  // Only Chromium scrolls.
  for _ in 0..2 {
    tab.pointer_down()
    tab.pointer_up()
    wait(100ms)
  }

  expect is_untouched(tab) and tab.is_visible("For the Oriental, press as the tie swings left.")
}

type Start = after_a_knot | after_waking | out_of_cloth | untie | guide | tile | promotion

// Gives a tab whose player has just started a try with a click.
fn start_a_try(start: Start) -> BrowserTab {
  tab = if start == :promotion { open_game_with("LRLC CLRC") } else { open_game() }
  match start {
    :after_a_knot => tie_knot(tab, "LRC")
    :after_waking => for _ in 0..3 { tuck(tab) }
    :out_of_cloth => wrap(tab, "LRLR")
    :untie | :guide | :tile => wrap(tab, "L")
    :promotion => {
      tie_knot(tab, "LRC")
      tab.press("space")
      wait(2s)
    }
  }

  tab.set_frame_rate(60)
  tab.click(match start {
    :after_a_knot | :after_waking | :out_of_cloth => css("#stage")
    :untie => "Untie"
    :guide => css(".invitation button")
    :tile => "Guide me through RLC"
    :promotion => "Accept graciously"
  })

  tab
}

test "however the player starts a try, it rests for just 0.4 s" {
  set_time_limit(120s)
  tab = start_a_try(each(Start.all))
  at_rest = tab.attribute(css(".blade"), "transform")
  for gap in [0ms, 120ms, 120ms, 120ms] {
    wait(gap)
    tab.click(css("#stage"))
    tab.press("space")
    expect is_untouched(tab) and tab.attribute(css(".blade"), "transform") == at_rest
  }

  wait(90ms)
  tab.click(css("#stage"))
  expect drawn_wraps(tab) == "C"
}

type Uncovering = collection_link | evenings_link | rules_link | beside_a_close_up

test "whatever a click moves out of the way, its second half doesn't press the stage" {
  set_time_limit(120s)
  uncovering = each(Uncovering.all)
  tab = open_game_with("LRC")

  // The page has just enough room to scroll the stage up to where the links were.
  page_height = tab.bounding_box(css("main")).height.to_int() else panic("the page has no height")
  tab.resize(1280, page_height - 90)
  if uncovering == :beside_a_close_up { tab.click("The Oriental") }
  match uncovering {
    :collection_link => tab.hover("Collection: 1")
    :evenings_link => tab.hover("Evenings")
    :rules_link => tab.hover("Rules")
    :beside_a_close_up => {
      // The dialog is centered in the window, which may put all of it below the stage.
      rise = tab.bounding_box(css("dialog")).y - tab.bounding_box(css("#stage")).y
      tab.point_at(css("dialog"), -200.0, 100.0 - rise)
    }
  }

  // Only the third click is too late to be part of a double click.
  for (gap, wraps) in [(0ms, 0), (300ms, 0), (500ms, 1)] {
    wait(gap)
    tab.pointer_down()
    tab.pointer_up()
    expect (gap, drawn_wraps(tab).size) == (gap, wraps) and tab.is_visible("Stirs: 0 of 3")
  }
}

test "a long press that begins in a try's opening rest still tries the tuck" {
  tab = open_game()
  tab.click("Untie")
  tuck(tab)
  expect drawn_wraps(tab) == "" and tab.is_visible("Stirs: 1 of 3")
}

test "a longer tie that's earned in another tab doesn't cut short a try's opening rest" {
  tab = open_game_with("LRLC CLRC")
  tab.click("Untie")
  tab.store(:local, "collection", json.encode(collection_of(clerks_knots)))
  tab.click(css("#stage"))
  expect tab.has_text(css(".lengths"), "= 80 cm") and is_untouched(tab)
}
