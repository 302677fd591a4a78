import test_tabs { BrowserTab, css, wait }
import ./player { drawn_wraps, open_game_with, tie_knot }

with test_tabs

fn announced(tab: BrowserTab) -> Text? { tab.texts(css("dialog h2")).first() }

const first_promotion = "Promoted to Junior Clerk!"

// Stops just after the winning tuck.
fn win_the_interview() -> BrowserTab {
  tab = open_game_with("LRLC CLRC")
  tie_knot(tab, "LRC")
  tab
}

test "a promotion is announced at each reload, until it's accepted" {
  tab = win_the_interview()
  for _ in 0..2 {
    tab.reload()
    expect announced(tab) == first_promotion
  }

  wait(2s)
  tab.click("Accept graciously")
  tab.reload()
  wait(1s)
  expect announced(tab) is none and tab.has_text(css(".lengths"), "= 80 cm")
}

test "a second press, straight after going on, leaves the promotion showing" {
  tab = win_the_interview()
  tab.press("space")
  wait(250ms)
  tab.press("space")
  expect announced(tab) == first_promotion and drawn_wraps(tab) == ""
  wait(2s)
  tab.press("space")
  expect announced(tab) is none and drawn_wraps(tab) == ""
}

test "a collection from before acceptances were saved announces nothing that it had won" {
  tab = open_game_with("LRLC CLRC LRC")
  wait(1s)
  expect tab.texts(css(".rank b")) == ["Junior Clerk"] and announced(tab) is none
}
