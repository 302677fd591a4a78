import test_tabs { BrowserTab, TabStorageArea, css, wait }
import ./player {
  attend, clerks_knots, leave, open_game, open_game_with, please_everyone, tie_knot, tuck,
  undo_saves,
}

with test_tabs

const gold = `{"best":[["interview","gold"]]}`
const bronze = `{"best":[["interview","bronze"]]}`
const garbled = `{"be`

fn shown(tab: BrowserTab) -> List<Text> { tab.texts(css(".best")).map(text => text.cut(' ').0) }

fn store_both(tab: BrowserTab, text: Str?, is_heard: Bool = true) {
  tab.store(:local, save_key, text, is_heard: is_heard)
  tab.store(:unsent, spare_key, text, is_heard: is_heard)
}

// Stops with the last knot on show.
fn earn_gold() -> BrowserTab {
  tab = open_game_with(clerks_knots)
  attend(tab)
  please_everyone(tab)
  tab
}

// Leaves 22 s on the clock, and stops with the first guest waiting.
fn dawdle(tab: BrowserTab) {
  tab.set_frame_rate(1)
  wait(67s)
  tab.set_frame_rate(12)
}

test "an old save has no medals, and nor has an evening that's left" {
  tab = open_game_with(clerks_knots)
  attend(tab)
  tie_knot(tab, "LRC")
  leave(tab)
  expect shown(tab) == ["No", "No", "No", "No", "No", "No"]
  expect tab.stored(:local, save_key) is none
}

test "a lesser medal is saved as what it is, and a better one replaces it" {
  set_time_limit(120s)
  tab = open_game_with(clerks_knots)
  for expected in ["Bronze", "Silver"] {
    attend(tab)
    if expected == "Bronze" { dawdle(tab) } else { tuck(tab) }
    please_everyone(tab)
    tab.reload()
    expect shown(tab) == [expected, "No", "No", "No", "No", "No"]
    expect tab.attribute(css(".medallion"), "data-medal") == expected.lower_ascii()
  }
}

test "gold is saved before going on, and outlasts a bronze in another tab" {
  set_time_limit(120s)
  first = earn_gold()
  first.reload()
  expect shown(first) == ["Gold", "No", "No", "No", "No", "No"]
  first.hide()

  second = open_game()
  second.press("escape")
  attend(second)
  dawdle(second)
  please_everyone(second)
  expect second.has_text(css(".advice"), "a bronze medal") and shown(second)[0] == "Gold"
  first.reload()
  expect shown(first)[0] == "Gold" and first.stored(:local, save_key) == gold
}

test "two tabs that are out at once keep each other's medals" {
  set_time_limit(120s)
  first = open_game_with("{clerks_knots} LCLRC LRLRC RLC")
  second = open_game()
  attend(first)
  attend(second, :board_meeting)
  please_everyone(first)
  please_everyone(second)
  expect shown(first)[..2] == ["Gold", "Gold"] and shown(second)[..2] == ["Gold", "Gold"]
}

test "a tab that hasn't heard of other medals raises its own, and lowers none" {
  set_time_limit(120s)
  (area, key) = each((TabStorageArea.local, save_key), (TabStorageArea.unsent, spare_key))
  tab = open_game_with(clerks_knots)
  tab.store(area, key, `{"best":[["interview","bronze"],["opera","silver"]]}`, is_heard: false)
  attend(tab)
  please_everyone(tab)
  tab.reload()
  expect shown(tab) == ["Gold", "No", "No", "Silver", "No", "No"]
}

test "a medal outlasts a killed browser, and whatever becomes of either save" {
  set_time_limit(120s)
  tab = earn_gold()
  undo_saves(tab, none)
  expect shown(tab)[0] == "Gold" and tab.stored(:local, save_key) == gold
  for left_behind in [some(bronze), some(garbled), none] {
    for is_heard in [true, false] {
      tab.store(:local, save_key, left_behind, is_heard: is_heard)
      expect shown(tab)[0] == "Gold"
      tab.reload()
      expect shown(tab)[0] == "Gold" and tab.stored(:local, save_key) == gold
    }
  }

  tab.store(:unsent, spare_key, garbled)
  tab.reload()
  expect shown(tab)[0] == "Gold"
}

test "a medal that a crash gives back just after the page opens is shown, and saved" {
  tab = open_game_with(clerks_knots)
  store_both(tab, bronze)
  tab.reload()
  wait(100ms)
  tab.store(:unsent, spare_key, gold)
  expect shown(tab)[0] == "Gold" and tab.stored(:local, save_key) == gold
}

test "a medal that there was no room for stays, and is saved with the next tuck" {
  set_time_limit(120s)
  theirs = each(none, some(`{"best":[["interview","bronze"],["opera","silver"]]}`))
  tab = open_game_with(clerks_knots)
  tab.set_storage_full(true)
  attend(tab)
  please_everyone(tab)
  expect shown(tab)[0] == "Gold" and tab.stored(:local, save_key) is none
  leave(tab)
  wait(300ms)
  tab.press("escape")
  tab.set_storage_full(false)
  if theirs is not none { store_both(tab, theirs) }
  wait(500ms)
  tie_knot(tab, "LRC")
  undo_saves(tab, none)
  expect shown(tab)[0] == "Gold" and shown(tab)[3] == (if theirs is none { "No" } else { "Silver" })
}

test "the player is told of medals that can't be read, and the next medal sets them aside" {
  set_time_limit(120s)
  tab = open_game_with(clerks_knots)
  tab.store(:local, save_key, garbled)
  tab.reload()
  expect tab.has_text(css("main"), "Your saved medals couldn't be read")
  attend(tab)
  please_everyone(tab)
  expect tab.stored(:local, save_key) == gold and tab.stored(:local, "medals.unread") == garbled
  expect not tab.has_text(css("main"), "couldn't be read")
}

// Each warning begins "Your saved", and then names its save.
fn warned_of(tab: BrowserTab) -> List<Text> {
  tab.texts(css(".bad-save")).map(text => text.words().list()[2])
}

test "a tuck sets a damaged collection aside, and leaves damaged medals as they are" {
  tab = open_game()
  tab.store(:local, "collection", `{"kn`)
  tab.store(:local, save_key, garbled)
  tab.reload()
  expect warned_of(tab) == ["collection", "medals"]
  tie_knot(tab, "LRC")
  expect warned_of(tab) == ["medals"] and tab.stored(:local, "collection.unread") == `{"kn`
  expect tab.stored(:local, save_key) == garbled and tab.stored(:local, "medals.unread") is none
}

test "a medal is shown without its occasion's knots, and the next tuck gives it a spare" {
  silver = `{"best":[["opera","silver"]]}`
  opera = css("[data-occasion=opera] p")
  tab = open_game()
  tab.store(:local, save_key, silver)
  tab.reload()
  expect tab.texts(opera) == ["Silver medal", "Not yet won"]
  expect tab.stored(:unsent, spare_key) is none
  tie_knot(tab, "LRC")
  expect tab.stored(:unsent, spare_key) == silver
  tab.reload()
  expect tab.texts(opera) == ["Silver medal", "Not yet won"]
}
