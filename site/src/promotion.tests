import json
import sim { always }
import test_tabs { BrowserTab, becomes_true, css, wait }
import ./helpers { collection_of }
import ./player { drawn_wraps, open_game, open_game_with, tie_knot, undo_saves }

with test_tabs

fn announced(tab: BrowserTab) -> Text? { tab.texts(css("dialog h2")).first() }

const first_promotion = "Promoted to Junior Clerk!"

// Stops just after the winning tuck.
fn win_the_interview() -> BrowserTab {
  tab = open_game_with("LRLC CLRC")
  tie_knot(tab, "LRC")
  tab
}

// Stops as the promotion appears.
fn go_on(tab: BrowserTab) {
  tab.press("space")
  expect becomes_true(1s, () => announced(tab) is not none)
}

test "a promotion is announced at each reload, until it's accepted" {
  tab = win_the_interview()
  for _ in 0..2 {
    tab.reload()
    expect announced(tab) == first_promotion
  }

  wait(2s)
  tab.click("Accept graciously")
  tab.reload()
  wait(1s)
  expect announced(tab) is none and tab.has_text(css(".lengths"), "= 80 cm")
}

test "a second press, straight after going on, leaves the promotion showing" {
  tab = win_the_interview()
  tab.press("space")
  wait(250ms)
  tab.press("space")
  expect announced(tab) == first_promotion and drawn_wraps(tab) == ""
  wait(2s)
  tab.press("space")
  expect announced(tab) is none and drawn_wraps(tab) == ""
}

test "a collection from before acceptances were saved announces nothing that it had won" {
  tab = open_game_with("LRLC CLRC LRC")
  wait(1s)
  expect tab.texts(css(".rank b")) == ["Junior Clerk"] and announced(tab) is none
}

type Mishap = reload | closed_tab | killed_browser | damaged_save | lost_save

// Gives the tab in which the player comes back.
fn come_back_after(mishap: Mishap, tab: BrowserTab) -> BrowserTab {
  match mishap {
    :reload => tab.reload()
    :closed_tab => {
      tab.close()
      return open_game()
    }
    :killed_browser => undo_saves(tab, json.encode(collection_of("LRLC CLRC")))
    :damaged_save => undo_saves(tab, `{"kn`)
    :lost_save => undo_saves(tab, none)
  }

  tab
}

test "however a visit ends, the next announces a promotion just if it wasn't accepted" {
  set_time_limit(120s)
  mishap = each(Mishap.all)
  var tab = win_the_interview()

  // The first visit ends before the story has been shown, and the second while it's showing.
  for _ in 0..2 {
    tab = come_back_after(mishap, tab)
    expect announced(tab) == first_promotion
  }

  wait(1200ms)
  tab.click("Accept graciously")
  tab = come_back_after(mishap, tab)
  always(() => announced(tab) is none, () => wait(300ms))
  tab.click("Untie")
  always(() => announced(tab) is none, () => wait(300ms))
  expect tab.texts(css(".rank b")) == ["Junior Clerk"]
}

type Button = space | enter | mouse | finger

// A key repeats while it's held, as on a real keyboard.
fn press_accept(tab: BrowserTab, button: Button, tenths: Int) {
  match button {
    :space | :enter => tab.key_down(button.name)
    :mouse => {
      tab.hover("Accept graciously")
      tab.pointer_down()
    }
    :finger => tab.finger_down("Accept graciously", 20.0, 10.0)
  }

  for _ in 0..tenths {
    wait(100ms)
    if button is :space | :enter { tab.key_repeat(button.name) }
  }

  match button {
    :space | :enter => tab.key_up(button.name)
    :mouse => tab.pointer_up()
    :finger => tab.finger_up()
  }
}

test "a press of any kind accepts a promotion just if it begins after the first second" {
  set_time_limit(120s)
  button = each(Button.all)
  tab = win_the_interview()
  go_on(tab)

  // These begin 0, 0.5, 0.95, 0.95 and 1.15 s after the promotion appears.
  for index, (delay, tenths) in [(0ms, 0), (500ms, 0), (450ms, 0), (0ms, 2), (0ms, 1)] {
    wait(delay)
    press_accept(tab, button, tenths)
    expect (index, announced(tab) is none) == (index, index == 4)
    expect drawn_wraps(tab) == "" and tab.has_text(css(".stirs"), "0 of 3")
  }
}

test "a promotion that's accepted in one tab is shown in no other" {
  set_time_limit(120s)
  (is_showing, was_full) = each((true, false), (false, false), (true, true), (false, true))
  first = open_game_with("LRLC CLRC")
  first.set_storage_full(was_full)
  tie_knot(first, "LRC")
  first.set_storage_full(false)
  if is_showing { go_on(first) }

  second = open_game()
  if was_full {
    tie_knot(second, "LRC")
    go_on(second)
  }

  expect announced(second) == first_promotion
  second.press("escape")
  if not is_showing { first.click("Untie") }
  always(() => announced(first) is none, () => wait(300ms))
}
