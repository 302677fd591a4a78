import test_tabs { BrowserTab, TabStorageArea, css, wait }
import ./player {
  announced, attend, clerks_knots, next_try, open_game, open_game_with, please_everyone, tie_knot,
}

with test_tabs

// Everything goes at once, and the page then hears of `heard`.
fn clear_site_data(tab: BrowserTab, heard: Str = "collection") {
  for area in TabStorageArea.all {
    for key in tab.stored_keys(area) {
      if key != heard { tab.store(area, key, none, is_heard: false) }
    }
  }

  for area in [TabStorageArea.local, TabStorageArea.unsent] { tab.store(area, heard, none) }
  wait(2s)
}

// The rank, the size of the collection and the interview's medal.
fn standing(tab: BrowserTab) -> Text {
  tab.texts(css(".rank b, .masthead a:first-of-type, [data-occasion=interview] .best")).join(", ")
}

const new_game = "Applicant, Collection: 0, No medal"

// A reload turns the sound back on, which would move the test to Chromium.
fn reload_quietly(tab: BrowserTab) {
  tab.reload()
  if tab.attribute("Sound", "aria-pressed") == "true" { tab.click("Sound") }
}

fn rise_to_clerk(tab: BrowserTab) {
  for code in clerks_knots.words() {
    tie_knot(tab, code)
    next_try(tab)
  }

  expect announced(tab) == "Promoted to Junior Clerk!"
  tab.press("escape")
}

test "clearing the site's data under an open game, and reloading, starts afresh" {
  set_time_limit(120s)
  tab = open_game()
  rise_to_clerk(tab)
  attend(tab)
  please_everyone(tab)
  expect standing(tab).ends_with("Gold medal")
  clear_site_data(tab)
  reload_quietly(tab)
  expect standing(tab) == new_game

  rise_to_clerk(tab)
  tab.store(:local, "collection", none)
  tab.reload()
  expect standing(tab) == "Junior Clerk, Collection: 3, No medal"
}

const old_game = "Junior Clerk, Collection: 3, Gold medal"

// Stops just after the tuck that wins the interview.
fn play_the_old_game(is_full: Bool = false) -> BrowserTab {
  tab = open_game_with("LRLC CLRC")
  tab.store(:local, "medals", `{"best":[["interview","gold"]]}`)
  tab.set_storage_full(is_full)
  tie_knot(tab, "LRC")
  tab.set_storage_full(false)
  expect standing(tab) == old_game
  tab
}

type Doing = knot_on_show | promotion_on_show | out_for_the_evening | hidden | after_a_failed_save

test "whatever the page was doing, and whichever key it hears of, a clearing leaves nothing stored" {
  set_time_limit(120s)
  doing = each(Doing.all)
  heard = each("collection", "medals", "spare-collection", "spare-medals", "accepted-promotions")
  tab = play_the_old_game(is_full: doing == :after_a_failed_save)
  match doing {
    :promotion_on_show => next_try(tab)
    :out_for_the_evening => attend(tab)
    :hidden => tab.hide()
    :knot_on_show | :after_a_failed_save => {}
  }

  clear_site_data(tab, heard: heard)
  tab.hide()
  tab.show()
  wait(1s)
  expect TabStorageArea.all.flat_map(area => tab.stored_keys(area)) == []
  tab.reload()
  expect standing(tab) == new_game and announced(tab) is none
}

test "a change of options after a clearing brings nothing back" {
  tab = play_the_old_game()
  clear_site_data(tab)
  tab.click("Slow swing")
  tab.hide()
  tab.show()
  wait(1s)
  tab.reload()
  expect standing(tab) == new_game
}

test "a page that's played on after its storage is emptied keeps its knots and medals" {
  tab = play_the_old_game()
  clear_site_data(tab, heard: each("collection", "medals"))
  expect standing(tab) == old_game
  next_try(tab)
  if announced(tab) is not none { tab.press("escape") }
  tie_knot(tab, "RLC")
  tab.reload()
  expect standing(tab) == "Junior Clerk, Collection: 4, Gold medal"
}
