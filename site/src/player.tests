// Plays the page as a person would, by watching the swing.
import json
import test_tabs { BrowserTab, css, open_blank_tab, wait }
import ./career { Occasion, classic_for }
import ./catalog { Classic }
import ./evening { guest_count }
import ./helpers { answers_to, collection_of, knot_of, wraps_of }
import ./knot { Knot, Region }
import ./request { Request, Wish }

pub fn open_game() -> BrowserTab { load(open_blank_tab()) }

// Opens the page with these knots already collected.
pub fn open_game_with(codes: Str) -> BrowserTab {
  tab = open_blank_tab()
  tab.store(:local, "collection", json.encode(collection_of(codes)))
  load(tab)
}

// The sound starts off, since a test that plays any has to move to Chromium, which is much slower.
fn load(tab: BrowserTab) -> BrowserTab {
  tab.store(:local, "sound", "false")
  tab.visit("/")
  tab.set_frame_rate(12)
  tab
}

// A browser that's killed undoes its latest writes, except for those in the area :unsent.
pub fn undo_saves(tab: BrowserTab, back_to: Str?) {
  for key in tab.stored_keys(:local) {
    if key != "sound" { tab.store(:local, key, none, is_heard: false) }
  }

  tab.store(:local, "collection", back_to, is_heard: false)
  tab.reload()
}

// A test begins in a simulated browser, and moves to Chromium once it measures something.
pub fn move_to_chromium(tab: BrowserTab) { expect tab.bounding_box(css("#stage")).height > 0.0 }

pub fn wait_for_swing(tab: BrowserTab, region: Region) {
  for _ in 0..100 {
    if tab.attribute(css(".region.aimed"), "data-region") == region.name { return }
    wait(100ms)
  }

  panic("the end never swung to the {region.name}")
}

pub fn wrap(tab: BrowserTab, code: Str) {
  for region in wraps_of(code) {
    wait_for_swing(tab, region)
    tab.press("space")
    wait(500ms)
  }
}

pub fn tuck(tab: BrowserTab) {
  tab.key_down("space")
  wait(700ms)
  tab.key_up("space")
  wait(500ms)
}

pub fn tie_knot(tab: BrowserTab, code: Str) {
  wrap(tab, code)
  tuck(tab)
}

// The usual wait outlasts the next try's opening rest.
pub fn untie(tab: BrowserTab, waiting: Duration = 500ms) {
  tab.click("Untie")
  wait(waiting)
}

pub type Holder = space | enter | mouse | finger

// Holds for so many tenths of a second. A key repeats meanwhile, as on a real keyboard. The mouse
// goes to the target's middle, and a finger to `touching`.
pub fn hold_on(
  tab: BrowserTab,
  target: Str,
  holder: Holder,
  tenths: Int,
  touching: (F64, F64) = (20.0, 10.0),
) {
  match holder {
    :space | :enter => tab.key_down(holder.name)
    :mouse => {
      tab.hover(target)
      tab.pointer_down()
    }
    :finger => tab.finger_down(target, touching.0, touching.1)
  }

  for _ in 0..tenths {
    wait(100ms)
    if holder is :space | :enter { tab.key_repeat(holder.name) }
  }

  match holder {
    :space | :enter => tab.key_up(holder.name)
    :mouse => tab.pointer_up()
    :finger => tab.finger_up()
  }
}

// Reads the wraps back from the bands of the knot that's drawn in an element.
pub fn drawn_wraps(tab: BrowserTab, within: Str = ".necktie") -> Text {
  var code = ""
  for position in 1..=tab.count(css("{within} .band")) {
    name = tab.attribute(css("{within} .band:nth-of-type({position})"), "data-region") else ""
    code.add(Region.from_name(name)?.letter else "?")
  }

  code
}

// These knots win the interview, and no more.
pub const clerks_knots = "LRLC CLRC LRC"

pub fn announced(tab: BrowserTab) -> Text? { tab.texts(css("dialog h2")).first() }

pub fn attend(tab: BrowserTab, occasion: Occasion = :interview) {
  tab.click("Attend {occasion.title}")
  wait(500ms)
}

pub fn at_the_interview() -> BrowserTab {
  tab = open_game_with(clerks_knots)
  attend(tab)
  tab
}

pub fn leave(tab: BrowserTab) {
  tab.click("Leave")
  wait(200ms)
  tab.press("escape")
}

pub fn next_try(tab: BrowserTab) {
  tab.press("space")
  wait(500ms)
}

fn number_in(term: Str) -> Int { term.words().list().filter_map(word => word.to_int())[0] }

fn read_wish(term: Str) -> Wish {
  if term.starts_with("Exactly") { return :centers(number_in(term)) }
  if term.starts_with("At least") { return :stars(number_in(term)) }
  if Classic.all.first_where(it => term == "The {it.title}") is some(it) { return :classic(it) }
  region = Region.from_name(term.cut_last(' ').1 else "") else panic("{term} isn't a wish")
  if term.starts_with("Begin") { :begins(region) } else { :heavier(region) }
}

pub fn shown_request(tab: BrowserTab) -> Request {
  terms = tab.texts(css(".request li:not(.code)"))
  Request { wraps: number_in(terms[0]), wishes: terms[1..].map(term => read_wish(term)) }
}

pub fn shown_worn(tab: BrowserTab) -> List<Knot> {
  tab.texts(css(".worn .code")).map(code => knot_of(code))
}

// A knot that would please the guest, going only by what the page shows. It's none of those in
// `sparing`.
pub fn an_answer(tab: BrowserTab, sparing: Str = "") -> Text {
  answers_to(shown_request(tab), shown_worn(tab) + collection_of(sparing).knots)[0].code()
}

// Pleases each guest who's left, and stops with the last knot on show.
pub fn please_everyone(tab: BrowserTab) {
  tie_knot(tab, an_answer(tab))
  while tab.is_visible("It pleases! Press for the next guest.") {
    next_try(tab)
    tie_knot(tab, an_answer(tab))
  }
}

// Pleases each guest before the host, and saves the classic.
pub fn reach_the_host(tab: BrowserTab, occasion: Occasion = :interview) {
  for _ in 1..guest_count(occasion) {
    expect not tab.is_visible("Host")
    tie_knot(tab, an_answer(tab, sparing: classic_for(occasion).code))
    next_try(tab)
  }
}

pub fn mood(tab: BrowserTab) -> Text? { tab.attribute(css(".sleeper"), "data-mood") }

pub fn is_untouched(tab: BrowserTab) -> Bool {
  drawn_wraps(tab) == "" and tab.is_visible("Stirs: 0 of 3")
}
