import test_tabs { BrowserTab, TabStorageArea, css, wait }
import ./player { announced, attend, next_try, open_game, please_everyone, tie_knot }

with test_tabs

// Everything goes at once, and the page then hears of `heard`.
fn clear_site_data(tab: BrowserTab, heard: Str = "collection") {
  for area in TabStorageArea.all {
    for key in tab.stored_keys(area) {
      if key != heard { tab.store(area, key, none, is_heard: false) }
    }
  }

  for area in [TabStorageArea.local, TabStorageArea.unsent] { tab.store(area, heard, none) }
  wait(2s)
}

// The rank, the size of the collection and the interview's medal.
fn standing(tab: BrowserTab) -> Text {
  tab.texts(css(".rank b, .masthead a:first-of-type, [data-occasion=interview] .best")).join(", ")
}

const new_game = "Applicant, Collection: 0, No medal"

// A reload turns the sound back on, which would move the test to Chromium.
fn reload_quietly(tab: BrowserTab) {
  tab.reload()
  if tab.attribute("Sound", "aria-pressed") == "true" { tab.click("Sound") }
}

fn win_the_interview(tab: BrowserTab) {
  for code in ["LRLC", "CLRC", "LRC"] {
    tie_knot(tab, code)
    next_try(tab)
  }

  expect announced(tab) == "Promoted to Junior Clerk!"
  tab.press("escape")
}

test "clearing the site's data under an open game, and reloading, starts afresh" {
  set_time_limit(120s)
  tab = open_game()
  win_the_interview(tab)
  attend(tab)
  please_everyone(tab)
  expect standing(tab).ends_with("Gold medal")
  clear_site_data(tab)
  reload_quietly(tab)
  expect standing(tab) == new_game

  win_the_interview(tab)
  tab.store(:local, "collection", none)
  tab.reload()
  expect standing(tab) == "Junior Clerk, Collection: 3, No medal"
}
