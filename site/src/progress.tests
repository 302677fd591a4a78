import test_tabs { BrowserTab, css, wait }
import ./helpers { codes_up_to }
import ./player { open_game, open_game_with, tie_knot, undo_saves, untie }

with test_tabs

const oriental = `{"wraps":["left","right","center"]}`
const mirror_image = `{"wraps":["right","left","center"]}`

fn save_of(knots: [Str]) -> Text { `{"knots":[` + knots.join(",") + "]}" }

fn open_save(text: Str) -> BrowserTab {
  tab = open_game()
  tab.store(:local, "collection", text)
  tab.reload()
  tab
}

test "a sound save is added to in order, and isn't set aside" {
  tab = open_save(save_of([mirror_image]))
  expect not tab.has_text(css("main"), "couldn't be read")
  tie_knot(tab, "LRC")
  expect tab.stored(:local, "collection") == save_of([mirror_image, oriental])
  expect tab.stored(:local, "collection.unread") is none
}

test "a save of all 254 knots is read whole" {
  tab = open_game_with(codes_up_to(9))
  expect tab.texts(css(".tally")) == ["You've found 254 of the 254 knots."]
}

test "a save that breaks a rule is left alone until the next knot, and then set aside whole" {
  flaw = each(
    mirror_image,  // This is a second discovery of the same wraps.
    `{"wraps":["left","left","right","center"]}`,
    `{"wraps":["left","center","right","center"]}`,
    `{"wraps":["left","right","left","right","left","right","left","right","left","center"]}`,
    `{"wraps":["up","left","right","center"]}`,
    `{"wraps":["le`,
  )
  damaged = save_of([mirror_image, flaw])
  tab = open_save(damaged)
  expect tab.is_visible("Collection: 0") and tab.stored(:local, "collection") == damaged
  expect tab.has_text(css("main"), "couldn't be read")

  tie_knot(tab, "LRC")
  expect tab.stored(:local, "collection") == save_of([oriental])
  expect tab.stored(:local, "collection.unread") == damaged
}

test "the copy that was set aside outlasts later visits and saves" {
  damaged = save_of([oriental, oriental])
  tab = open_save(damaged)
  tie_knot(tab, "LRC")
  tab.reload()
  tie_knot(tab, "RLC")
  expect tab.is_visible("Collection: 2") and tab.stored(:local, "collection.unread") == damaged
}

test "a damaged save isn't written over while there's no room for its copy" {
  damaged = save_of([oriental, oriental])
  tab = open_save(damaged)
  tab.set_storage_full(true)
  tie_knot(tab, "RLC")
  expect tab.is_visible("Collection: 1") and tab.stored(:local, "collection") == damaged
}

test "a knot that there was no room for is saved with the next, once there is" {
  tab = open_game()
  tab.set_storage_full(true)
  tie_knot(tab, "LRC")
  expect tab.stored(:local, "collection") is none
  tab.set_storage_full(false)
  tab.press("space")
  tie_knot(tab, "RLC")
  expect tab.stored(:local, "collection") == save_of([oriental, mirror_image])
}

test "a tab that hasn't heard of another's knots neither loses nor rediscovers them" {
  tab = open_game()
  tab.store(:local, "collection", save_of([mirror_image, oriental]), is_heard: false)
  tie_knot(tab, "LRC")
  expect tab.texts(css(".knot-card .eyebrow")) == ["Already collected"]
  expect tab.stored(:local, "collection") == save_of([mirror_image, oriental])
}

test "saving goes on once there's room, although another tab saved first" {
  theirs = each(save_of([mirror_image]), save_of([mirror_image, oriental]))
  tab = open_game()
  tab.set_storage_full(true)
  tie_knot(tab, "LRC")
  tab.set_storage_full(false)
  tab.store(:local, "collection", theirs)
  expect tab.is_visible("Collection: 2")
  tab.press("space")
  wait(500ms)
  tie_knot(tab, "CLRC")
  tab.reload()
  expect tab.is_visible("Collection: 3")
}

test "whatever becomes of the save, an open page keeps its knots, and saves them with the next" {
  set_time_limit(120s)
  was_full = each(false, true)
  garbled = `{"kn`
  (written, others) = each((some(save_of([mirror_image])), 1), (some(garbled), 0), (none, 0))
  is_heard = each(true, false)
  tab = open_game_with("RLRC")
  tab.set_storage_full(was_full)
  tie_knot(tab, "LRC")
  tab.set_storage_full(false)
  tab.store(:local, "collection", written, is_heard: is_heard)
  expect tab.count(css(".found", showing: "Oriental")) == 1

  // Garbled text is left alone until the next knot, since a newer page may have written it.
  if is_heard and written != garbled {
    expect tab.stored(:local, "collection")?.contains(oriental) == true
  }

  tab.press("space")
  wait(500ms)
  tie_knot(tab, "CLRC")
  expect tab.stored(:local, "collection")?.contains(oriental) == true
  expect tab.stored(:local, "collection.unread")
    == (if written == garbled { written } else { none })
  tab.reload()
  expect tab.is_visible("Collection: {3 + others}")
}

test "a knot outlasts a browser that's killed just after the tuck" {
  tab = open_save(save_of([mirror_image]))
  tie_knot(tab, "LRC")
  undo_saves(tab, save_of([mirror_image]))
  expect tab.is_visible("Collection: 2")
}

test "whatever becomes of the save between visits, the knots and the rank come back" {
  set_time_limit(120s)
  left_behind = each(some(save_of([oriental])), some(`{"kn`), none)
  tab = open_game_with("LRC LRLC")
  tie_knot(tab, "CRLC")
  tab.press("space")
  wait(2s)
  tab.click("Accept graciously")
  whole = tab.stored(:local, "collection")
  undo_saves(tab, left_behind)
  expect tab.is_visible("Collection: 3") and tab.stored(:local, "collection") == whole
  expect tab.texts(css(".rank b")) == ["Junior Clerk"] and tab.is_visible("The Board Meeting")
  untie(tab, waiting: 1s)
  expect tab.count(css("dialog")) == 0
}

test "the player is told of a save that can't be read, until it has been set aside" {
  tab = open_save(`{"kn`)
  expect tab.has_text(css("main"), "Your saved collection couldn't be read")
  tie_knot(tab, "LRC")
  expect not tab.has_text(css("main"), "couldn't be read")
}

test "a tuck that slips collects nothing" {
  tab = open_game()
  tie_knot(tab, "LRL")
  expect tab.count(css(".knot-card")) == 0 and tab.stored_keys(:local) == ["sound"]
}

test "a damaged save doesn't stop the game" {
  tab = open_game()
  tab.store(:local, "collection", `{"knots":[{"wraps":["left","left"]}]}`)
  tab.reload()
  tie_knot(tab, "LRC")
  expect tab.is_visible("New discovery!")
}

test "with the storage full, a knot is still known until the page is closed" {
  tab = open_game()
  tab.set_storage_full(true)
  tie_knot(tab, "LRC")
  tab.press("space")
  tie_knot(tab, "LRC")
  expect tab.is_visible("Already collected")
}
