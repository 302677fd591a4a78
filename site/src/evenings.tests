import json
import sim { always }
import test_tabs { TabStorageArea, css, wait }
import ./helpers { codes_up_to, collection_of }
import ./player { announced, attend, clerks_knots, leave, next_try, open_game_with, tie_knot, wrap }

with test_tabs

test "just the occasions that have been won can be attended" {
  (codes, count) = each(("", 0), ("LRLC CLRC", 0), (clerks_knots, 1))
  tab = open_game_with(codes)
  expect tab.count(css(".evenings button")) == count
  expect tab.count(css(".evenings [data-occasion=interview] button")) == count
  expect tab.count(css(".evenings li"), showing: "Not yet won") == 6 - count
}

test "a Sovereign wears the interview's tie to the interview, and his own after leaving" {
  set_time_limit(120s)
  tab = open_game_with(codes_up_to(9))
  wrap(tab, "LR")
  tab.click("Attend The Job Interview")
  expect tab.texts(css(".lengths")) == ["Knot 0 cm + tail 60 cm = 60 cm of polyester"]
  expect tab.count(css(".slots li")) == 4 and tab.texts(css(".clock")) == ["1:30"]
  expect tab.is_visible("Guest 1 of 3") and tab.is_disabled("Attend The Coronation")

  tab.click("Leave")
  wait(1300ms)
  expect announced(tab) == "You left early" and tab.has_text(css("dialog"), "there's no medal")
  tab.click("Go home")
  expect tab.has_text(css(".lengths"), "= 160 cm") and tab.count(css(".clock")) == 0
  attend(tab, :opera)
  expect tab.has_text(css(".lengths"), "= 120 cm") and tab.texts(css(".clock")) == ["4:00"]
  expect tab.is_visible("Guest 1 of 6") and tab.count(css(".request li")) == 3
}

test "a reload drops an unfinished evening" {
  tab = open_game_with(clerks_knots)
  attend(tab)
  expect tab.count(css(".clock")) == 1
  tab.reload()
  wait(500ms)
  expect tab.count(css(".clock, dialog")) == 0 and tab.has_text(css(".lengths"), "= 80 cm")
}

test "there's no guide during an evening, and one that was begun comes back after it" {
  tab = open_game_with(clerks_knots)
  tab.click("Guide me through RLC")
  attend(tab)
  expect not tab.has_text(css("main"), "Guide me") and not tab.has_text(css("main"), "guiding")
  expect tab.count(css(".missing:enabled")) == 0 and tab.count(css(".missing")) == 1
  expect tab.count(css(".target")) == 0 and tab.texts(css(".slots b")).join("") == ""
  leave(tab)
  expect tab.is_visible("Stop guiding") and tab.texts(css(".slots b")).join("") == "RLC"
  expect tab.has_text(css(".missing:enabled"), "Guide me")
}

test "a promotion that's won during an evening changes the rank at once, and the rest after it" {
  set_time_limit(120s)
  tab = open_game_with("{clerks_knots} LCLRC LRLRC")
  attend(tab)
  tie_knot(tab, "RLC")
  expect tab.texts(css(".rank b")) == ["Manager"]
  always(() => announced(tab) is none, () => next_try(tab))
  expect tab.has_text(css(".lengths"), "= 60 cm")

  tab.click("Leave")
  wait(1300ms)
  expect tab.texts(css("dialog h2")) == ["You left early"]
  tab.press("space")
  wait(300ms)
  tab.press("space")
  expect tab.texts(css("dialog h2")) == ["Promoted to Manager!"]
  wait(1s)
  tab.click("Accept graciously")
  expect announced(tab) is none and tab.has_text(css(".lengths"), "= 100 cm")
}

test "a promotion that comes from elsewhere waits for the evening too" {
  (area, key) =
    each((TabStorageArea.local, "collection"), (TabStorageArea.unsent, "spare-collection"))
  tab = open_game_with(clerks_knots)
  tab.store(:unsent, "accepted-promotions", "1")
  attend(tab)
  tab.store(area, key, json.encode(collection_of("{clerks_knots} LCLRC LRLRC RLC")))
  always(() => announced(tab) is none, () => wait(500ms))
  expect tab.texts(css(".rank b")) == ["Manager"] and tab.has_text(css(".lengths"), "= 60 cm")
  leave(tab)
  wait(300ms)
  expect announced(tab) == "Promoted to Manager!"
}

test "an evening can begin before its own promotion has been announced" {
  tab = open_game_with("LRLC CLRC")
  tie_knot(tab, "LRC")
  tab.press("space")
  always(() => announced(tab) is none, () => attend(tab))
  leave(tab)
  wait(300ms)
  expect announced(tab) == "Promoted to Junior Clerk!"
}

test "the owner sleeps on, in each occasion's own scene" {
  set_time_limit(120s)
  tab = open_game_with(codes_up_to(9))
  scenes = ["office", "boardroom", "garden", "opera_box", "dining_hall", "abbey"]
  for i, occasion in Occasion.all {
    attend(tab, occasion)
    expect tab.attribute(css(".venue"), "data-venue") == scenes[i]
    expect tab.attribute(css(".sleeper"), "data-mood") == "peaceful"
    expect tab.count(css("#wallpaper, .dream")) == 0
    leave(tab)
    expect tab.count(css("#wallpaper, .dream")) == 2 and tab.count(css(".venue")) == 0
  }
}

test "a guide whose knot is tied during an evening doesn't come back after it" {
  tab = open_game_with(clerks_knots)
  tab.click("Guide me through RLC")
  attend(tab)
  tie_knot(tab, "RLC")
  leave(tab)
  expect tab.is_visible("Collection: 4") and tab.count(css(".clock")) == 0
  expect tab.texts(css(".slots b")).join("") == "" and not tab.is_visible("Stop guiding")
}
