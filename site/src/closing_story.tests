import json
import test_tabs { BrowserTab, css, wait }
import ./helpers { codes_up_to }
import ./medal { Medal, Medals }
import ./player { announced, attend, drawn_wraps, leave, open_game_with, please_everyone, wrap }

with test_tabs

const title = "The Tie at the Top"
const reread = "Read the closing story"

// Every occasion after the interview has gold.
fn open_with_medal(interview: Medal) -> BrowserTab {
  var medals = Medals()
  for occasion in Occasion.all {
    medals.add(occasion, if occasion == :interview { interview } else { :gold })
  }

  tab = open_game_with("{codes_up_to(8)} LCLCRCLRC LCRCLCRLC")
  tab.store(:local, "medals", json.encode(medals))
  tab
}

test "the sixth gold is followed by the story, which a hasty press leaves showing" {
  set_time_limit(120s)
  tab = open_with_medal(:silver)
  expect not tab.is_visible(reread)
  attend(tab)
  please_everyone(tab)
  tab.press("space")
  wait(1300ms)
  expect announced(tab) == "Gold medal!"
  for _ in 0..3 {
    tab.press("space")
    wait(400ms)
    expect tab.texts(css("dialog h2")) == [title]
  }

  tab.press("space")
  expect announced(tab) is none and tab.has_text(css(".lengths"), "Knot 0 cm + tail 160 cm")

  // A later evening doesn't tell it again.
  attend(tab)
  leave(tab)
  wait(500ms)
  expect announced(tab) is none
}

test "the story can be read again after a reload, and leaves the knot in progress alone" {
  set_time_limit(120s)
  tab = open_with_medal(:gold)
  tab.reload()
  expect announced(tab) is none
  wrap(tab, "LR")
  for _ in 0..2 {
    tab.click(reread)
    wait(1200ms)
    expect announced(tab) == title and tab.has_text(css("dialog"), "One morning, he woke.")
    tab.click("The end")
    expect announced(tab) is none and drawn_wraps(tab) == "LR"
  }
}
