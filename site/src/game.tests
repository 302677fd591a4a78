// The rest that opens a try.
import json
import test_tabs { BrowserTab, css, wait }
import ./helpers { collection_of }
import ./player {
  clerks_knots, drawn_wraps, is_untouched, open_game, open_game_with, tie_knot, tuck, wrap,
}

with test_tabs

type Start = after_a_knot | after_waking | out_of_cloth | untie | guide | tile | promotion

// Gives a tab whose player has just started a try with a click.
fn start_a_try(start: Start) -> BrowserTab {
  tab = if start == :promotion { open_game_with("LRLC CLRC") } else { open_game() }
  match start {
    :after_a_knot => tie_knot(tab, "LRC")
    :after_waking => for _ in 0..3 { tuck(tab) }
    :out_of_cloth => wrap(tab, "LRLR")
    :untie | :guide | :tile => wrap(tab, "L")
    :promotion => {
      tie_knot(tab, "LRC")
      tab.press("space")
      wait(2s)
    }
  }

  tab.set_frame_rate(60)
  tab.click(match start {
    :after_a_knot | :after_waking | :out_of_cloth => css("#stage")
    :untie => "Untie"
    :guide => css(".invitation button")
    :tile => "Guide me through RLC"
    :promotion => "Accept graciously"
  })

  tab
}

test "however the player starts a try, it rests for just 0.4 s" {
  set_time_limit(120s)
  tab = start_a_try(each(Start.all))
  at_rest = tab.attribute(css(".blade"), "transform")
  for gap in [0ms, 120ms, 120ms, 120ms] {
    wait(gap)
    tab.click(css("#stage"))
    tab.press("space")
    expect is_untouched(tab) and tab.attribute(css(".blade"), "transform") == at_rest
  }

  wait(90ms)
  tab.click(css("#stage"))
  expect drawn_wraps(tab) == "C"
}

test "an evening's first try opens with a rest" {
  tab = open_game_with(clerks_knots)
  tab.click("Attend The Job Interview")
  wait(300ms)
  tab.press("space")
  expect drawn_wraps(tab) == ""
  wait(150ms)
  tab.press("space")
  expect drawn_wraps(tab) == "C"
}

test "a long press that begins in a try's opening rest still tries the tuck" {
  tab = open_game()
  tab.click("Untie")
  tuck(tab)
  expect drawn_wraps(tab) == "" and tab.is_visible("Stirs: 1 of 3")
}

test "a longer tie that's earned in another tab doesn't cut short a try's opening rest" {
  tab = open_game_with("LRLC CLRC")
  tab.click("Untie")
  tab.store(:local, "collection", json.encode(collection_of(clerks_knots)))
  tab.click(css("#stage"))
  expect tab.has_text(css(".lengths"), "= 80 cm") and is_untouched(tab)
}
