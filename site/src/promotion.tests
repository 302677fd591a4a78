import json
import sim { always }
import test_tabs { BrowserTab, becomes_true, css, wait }
import ./helpers { collection_of }
import ./player {
  Holder, announced, clerks_knots, drawn_wraps, hold_on, move_to_chromium, open_game,
  open_game_with, tie_knot, undo_saves, untie,
}

with test_tabs

const first_promotion = "Promoted to Junior Clerk!"

// Stops just after the tuck that wins the interview.
fn tie_the_winning_knot() -> BrowserTab {
  tab = open_game_with("LRLC CLRC")
  tie_knot(tab, "LRC")
  tab
}

// Stops as the promotion appears.
fn go_on(tab: BrowserTab) {
  tab.press("space")
  expect becomes_true(1s, () => announced(tab) is not none)
}

test "a promotion is announced at each reload, until it's accepted" {
  tab = tie_the_winning_knot()
  for _ in 0..2 {
    tab.reload()
    expect announced(tab) == first_promotion
  }

  wait(2s)
  tab.click("Accept graciously")
  tab.reload()
  wait(1s)
  expect announced(tab) is none and tab.has_text(css(".lengths"), "= 80 cm")
}

test "a second press, straight after going on, leaves the promotion showing" {
  tab = tie_the_winning_knot()
  tab.press("space")
  wait(250ms)
  tab.press("space")
  expect announced(tab) == first_promotion and drawn_wraps(tab) == ""
  wait(2s)
  tab.press("space")
  expect announced(tab) is none and drawn_wraps(tab) == ""
}

test "a collection from before acceptances were saved announces nothing that it had won" {
  tab = open_game_with(clerks_knots)
  wait(1s)
  expect tab.texts(css(".rank b")) == ["Junior Clerk"] and announced(tab) is none
}

type Mishap = reload | closed_tab | killed_browser | damaged_save | lost_save

// Gives the tab in which the player comes back.
fn come_back_after(mishap: Mishap, tab: BrowserTab) -> BrowserTab {
  match mishap {
    :reload => tab.reload()
    :closed_tab => {
      tab.close()
      return open_game()
    }
    :killed_browser => undo_saves(tab, json.encode(collection_of("LRLC CLRC")))
    :damaged_save => undo_saves(tab, `{"kn`)
    :lost_save => undo_saves(tab, none)
  }

  tab
}

test "however a visit ends, the next announces a promotion just if it wasn't accepted" {
  set_time_limit(120s)
  mishap = each(Mishap.all)
  var tab = tie_the_winning_knot()

  // The first visit ends before the story has been shown, and the second while it's showing.
  for _ in 0..2 {
    tab = come_back_after(mishap, tab)
    expect announced(tab) == first_promotion
  }

  wait(1200ms)
  tab.click("Accept graciously")
  tab = come_back_after(mishap, tab)
  always(() => announced(tab) is none, () => wait(300ms))
  tab.click("Untie")
  always(() => announced(tab) is none, () => wait(300ms))
  expect tab.texts(css(".rank b")) == ["Junior Clerk"]
}

test "a press of any kind accepts a promotion just if it begins after the first second" {
  set_time_limit(120s)
  holder = each(Holder.all)
  tab = tie_the_winning_knot()
  go_on(tab)

  // These begin 0, 0.5, 0.95, 0.95 and 1.15 s after the promotion appears.
  for index, (delay, tenths) in [(0ms, 0), (500ms, 0), (450ms, 0), (0ms, 2), (0ms, 1)] {
    wait(delay)
    hold_on(tab, "Accept graciously", holder, tenths)
    expect (index, announced(tab) is none) == (index, index == 4)
    expect drawn_wraps(tab) == "" and tab.has_text(css(".stirs"), "0 of 3")
  }
}

test "a promotion that's accepted in one tab is shown in no other" {
  set_time_limit(120s)
  (is_showing, was_full) = each((true, false), (false, false), (true, true), (false, true))
  first = open_game_with("LRLC CLRC")
  first.set_storage_full(was_full)
  tie_knot(first, "LRC")
  first.set_storage_full(false)
  if is_showing { go_on(first) }

  second = open_game()
  if was_full {
    tie_knot(second, "LRC")
    go_on(second)
  }

  expect announced(second) == first_promotion
  second.press("escape")
  if not is_showing { first.click("Untie") }
  always(() => announced(first) is none, () => wait(300ms))
}

test "a tab that didn't hear of an acceptance neither announces it nor undoes it" {
  tab = tie_the_winning_knot()
  tab.store(:unsent, "accepted-promotions", "1", is_heard: false)
  tab.press("space")
  always(() => announced(tab) is none, () => wait(1s))
  tab.store(:unsent, "accepted-promotions", "2", is_heard: false)
  tie_knot(tab, "RLC")
  expect tab.stored(:unsent, "accepted-promotions") == "2"
}

test "an idle second tab takes the longer tie, and leaves the story until its next try" {
  first = open_game_with("LRLC CLRC")
  second = open_game()
  tie_knot(first, "LRC")
  expect second.has_text(css(".lengths"), "= 80 cm") and announced(second) is none
  untie(second, waiting: 1s)
  expect announced(second) == first_promotion
}

test "an older collection's next promotion is announced, and its earlier one never is" {
  tab = open_game()
  old_save = json.encode(collection_of("{clerks_knots} LCLRC RLRLC"))
  tab.store(:local, "collection", old_save, is_heard: false)
  tie_knot(tab, "LRC")
  tab.reload()
  expect tab.is_visible("Collection: 5") and announced(tab) is none
  tie_knot(tab, "RLC")
  tab.reload()
  expect announced(tab) == "Promoted to Manager!"
}

test "of several promotions the latest is announced, and Escape accepts them all at once" {
  tab = open_game_with("CLRC LRC RLC LCLRC RLRLC")
  tie_knot(tab, "LRLC")
  tab.reload()
  expect announced(tab) == "Promoted to Manager!"
  tab.press("escape")
  always(() => announced(tab) is none, () => wait(300ms))
  tab.reload()
  expect announced(tab) is none and tab.has_text(css(".lengths"), "= 100 cm")
}

test "a promotion is announced when a crash gives back its knot just after the page opens" {
  tab = open_game_with("LRLC CLRC")
  wait(100ms)
  tab.store(:unsent, "accepted-promotions", "0")
  tab.store(:unsent, "spare-collection", json.encode(collection_of(clerks_knots)))
  expect announced(tab) == first_promotion
}

test "with the storage full, a promotion is accepted once, and that's saved with the next tuck" {
  tab = tie_the_winning_knot()
  tab.set_storage_full(true)
  go_on(tab)
  tab.press("escape")
  always(() => announced(tab) is none, () => wait(500ms))
  tab.set_storage_full(false)
  tie_knot(tab, "RLC")
  tab.reload()
  expect tab.is_visible("Collection: 4") and announced(tab) is none
}

test "time in a hidden tab isn't part of a promotion's first second" {
  tab = tie_the_winning_knot()
  tab.reload()
  tab.hide()
  wait(5s)
  tab.show()
  wait(500ms)
  tab.press("space")
  expect announced(tab) == first_promotion
  wait(1s)
  tab.press("space")
  expect announced(tab) is none
}

test "after a stray click beside its button, Space still accepts a promotion" {
  set_time_limit(120s)
  tab = tie_the_winning_knot()
  go_on(tab)
  tab.point_at(css(".story"), 20.0, 10.0)
  tab.pointer_down()
  tab.pointer_up()
  wait(2s)
  tab.press("space")
  expect announced(tab) is none and drawn_wraps(tab) == ""
}

test "a key that goes down with Ctrl, Alt or Meta neither goes on nor accepts a promotion" {
  set_time_limit(120s)
  shortcuts = ["ctrl", "alt", "meta"].flat_map(held => ["{held}+space", "{held}+enter"])
  tab = tie_the_winning_knot()
  move_to_chromium(tab)  // Only Chromium lets these keys click a button.
  for keys in shortcuts { tab.press(keys) }
  expect tab.is_visible("New discovery!")
  go_on(tab)
  wait(2s)
  for keys in shortcuts { tab.press(keys) }
  expect announced(tab) == first_promotion
  tab.press("enter")
  expect announced(tab) is none
}
