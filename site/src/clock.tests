import test_tabs { BrowserTab, css, wait }
import ./player {
  Holder, announced, at_the_interview, attend, clerks_knots, hold_on, open_game_with, tie_knot,
  wrap,
}

with test_tabs

fn clock(tab: BrowserTab) -> Text { tab.texts(css(".clock"))[0] }

test "ten seconds of a try take ten off the clock at any frame rate, or five with a slow swing" {
  set_time_limit(120s)
  (is_slow, frame_rate, expected) =
    each((false, 12, "1:20"), (false, 4, "1:20"), (true, 12, "1:25"))
  tab = open_game_with(clerks_knots)
  tab.set_frame_rate(frame_rate)
  if is_slow { tab.click("Slow swing") }
  attend(tab)
  wait(5s)
  tab.click("Untie")
  wait(5s)
  expect clock(tab) == expected
}

type Pause = knot_on_show | out_of_cloth | hidden_tab

test "the clock stops between tries and in a hidden tab, and then goes on" {
  set_time_limit(120s)
  pause = each(Pause.all)
  tab = at_the_interview()
  match pause {
    :knot_on_show => tie_knot(tab, "LRC")
    :out_of_cloth => wrap(tab, "LRLR")
    :hidden_tab => tab.hide()
  }

  before = clock(tab)
  wait(10s)
  if pause == :hidden_tab { tab.show() } else { tab.press("space") }
  expect clock(tab) == before
  wait(1200ms)
  expect clock(tab) != before
  if pause == :hidden_tab { expect clock(tab) == "1:29" }
}

test "the clock turns red with fifteen seconds left, and then ends the evening" {
  set_time_limit(120s)
  tab = at_the_interview()

  // The face drops parts of a millisecond and the color doesn't, so these frames miss whole
  // seconds.
  wait(250ms)
  tab.set_frame_rate(2)
  wait(73s)
  expect clock(tab) == "0:17"
  while announced(tab) is none {
    expect (clock(tab), tab.count(css(".hurried")) == 1) == (clock(tab), clock(tab) <= "0:15")
    wait(500ms)
  }

  expect announced(tab) == "Time ran out!"
  expect tab.texts(css(".perk")) == ["You pleased 0 of the 3 guests, so there's no medal."]
}

test "a ring that the clock beats tucks nothing, and letting go leaves the news showing" {
  set_time_limit(180s)
  holder = each(Holder.all)
  tab = at_the_interview()
  wrap(tab, "RLC")
  tab.set_frame_rate(1)
  wait(80s)
  while clock(tab) > "0:03" { wait(1s) }
  tab.set_frame_rate(12)
  while clock(tab) != "0:01" { wait(100ms) }
  wait(700ms)

  // The news's button comes up under the finger.
  hold_on(tab, css("#stage"), holder, 25, touching: (600.0, 520.0))
  wait(500ms)
  expect announced(tab) == "Time ran out!" and clock(tab) == "0:00"
  expect tab.is_visible("Collection: 3") and tab.count(css(".knot-card")) == 0
  tab.press("space")
  expect announced(tab) is none and tab.has_text(css(".lengths"), "Knot 0 cm + tail 80 cm")
}
