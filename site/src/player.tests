// Plays the page as a person would, by watching the swing.
import json
import test_tabs { BrowserTab, css, open_blank_tab, wait }
import ./helpers { collection_of, wraps_of }
import ./knot { Region }

pub fn open_game() -> BrowserTab { load(open_blank_tab()) }

// Opens the page with these knots already collected.
pub fn open_game_with(codes: Str) -> BrowserTab {
  tab = open_blank_tab()
  tab.store(:local, "collection", json.encode(collection_of(codes)))
  load(tab)
}

// The sound starts off, since a test that plays any has to move to Chromium, which is much slower.
fn load(tab: BrowserTab) -> BrowserTab {
  tab.store(:local, "sound", "false")
  tab.visit("/")
  tab.set_frame_rate(12)
  tab
}

// A browser that's killed undoes its latest writes, except for those in the area :unsent.
pub fn undo_saves(tab: BrowserTab, back_to: Str?) {
  for key in tab.stored_keys(:local) {
    if key != "sound" { tab.store(:local, key, none, is_heard: false) }
  }

  tab.store(:local, "collection", back_to, is_heard: false)
  tab.reload()
}

pub fn wait_for_swing(tab: BrowserTab, region: Region) {
  for _ in 0..100 {
    if tab.attribute(css(".region.aimed"), "data-region") == region.name { return }
    wait(100ms)
  }

  panic("the end never swung to the {region.name}")
}

pub fn wrap(tab: BrowserTab, code: Str) {
  for region in wraps_of(code) {
    wait_for_swing(tab, region)
    tab.press("space")
    wait(500ms)
  }
}

pub fn tuck(tab: BrowserTab) {
  tab.key_down("space")
  wait(700ms)
  tab.key_up("space")
  wait(500ms)
}

pub fn tie_knot(tab: BrowserTab, code: Str) {
  wrap(tab, code)
  tuck(tab)
}

// Reads the wraps back from the bands of the knot that's drawn in an element.
pub fn drawn_wraps(tab: BrowserTab, within: Str = ".necktie") -> Text {
  var code = ""
  for position in 1..=tab.count(css("{within} .band")) {
    name = tab.attribute(css("{within} .band:nth-of-type({position})"), "data-region") else ""
    code.add(Region.from_name(name)?.letter else "?")
  }

  code
}
