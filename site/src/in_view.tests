// What an evening keeps in view, in the windows that it has to fit.
import test_tabs { BrowserTab, css, wait }
import ./helpers { codes_up_to }
import ./player {
  an_answer, attend, clerks_knots, drawn_wraps, next_try, open_game_with, shown_request, shown_worn,
  tie_knot, tuck, untie, wrap,
}

with test_tabs

fn at_the_coronation(size: (Int, Int)) -> BrowserTab {
  tab = open_game_with(codes_up_to(9))
  tab.click(css("[role=tab]", showing: "3 wraps"))  // A short book nearly halves a test's time.
  tab.resize(size.0, size.1)
  attend(tab, :coronation)
  tab
}

// The parts of an evening that are missing, not wholly inside a window of this size, or under a
// notice.
fn out_of_view(tab: BrowserTab, size: (Int, Int)) -> List<Text> {
  // The wall behind the swing may be under a notice, but the swing may not.
  var parts: List<Text> = [".prompt button", ".clock", ".request", ".speech"]
  parts.push(if tab.count(css(".result")) > 0 { ".result" } else { ".region" })

  // The card has the wraps so far, the stirs and each side's cloth, or else the workbench does.
  if tab.is_visible(css(".readings")) {
    parts.extend([".so-far", ".readings"])
  } else {
    parts.push(".workbench")
  }

  notice = if tab.count(css("#notices p")) > 0 {
    some(tab.bounding_box(css("#notices p")))
  } else {
    none
  }

  (parts + ["#stage"]).filter(part => {
    boxes = tab.bounding_boxes(css(part))
    boxes.is_empty() or boxes.any(box => {
      box.x < 0.0
        or box.y < 0.0
        or box.x + box.width > F64(size.0)
        or box.y + box.height > F64(size.1)
        or (part != "#stage" and notice?.overlaps(box) == true)
    })
  })
}

// These are the least and the most of each layout, and some real screens between them.
const widths = [360, 390, 500, 659, 660, 844, 859, 860, 1366]
const heights = [340, 599, 600, 661, 799, 800]

// Turns the window to each size in turn, without scrolling, and then back to `size`.
fn expect_all_in_view(tab: BrowserTab, size: (Int, Int)) {
  expect out_of_view(tab, size) == []
  for width in widths {
    for height in heights {
      if width < 660 and height < 600 { continue }
      tab.resize(width, height)
      expect (width, height, out_of_view(tab, (width, height))) == (width, height, [])
      expect not tab.overflows_horizontally(css("html"))
    }
  }

  tab.resize(size.0, size.1)
}

test "a phone shows the swing, the clock, the request and the guest's words together" {
  set_time_limit(180s)
  size = (390, 800)
  tab = open_game_with(codes_up_to(9))
  tab.resize(size.0, size.1)
  attend(tab, :coronation)
  for is_refused in [false, true] {
    if is_refused { tie_knot(tab, "CRLRC") }
    expect tab.count(css(".refused")) == (if is_refused { 1 } else { 0 })
      and tab.is_visible(css(".readings"))
    expect out_of_view(tab, size) == [] and not tab.overflows_horizontally(css("html"))
  }

  expect tab.texts(css(".so-far")) == ["5 wraps so far CRLRC"]
}

test "a short screen shows all of an evening, through Untie, a refusal and the next guest" {
  set_time_limit(5m)
  size = each((360, 600), (390, 664), (660, 340), (844, 390), (850, 700))
  tab = at_the_coronation(size)
  expect out_of_view(tab, size) == []
  wrap(tab, "L")
  untie(tab)
  expect out_of_view(tab, size) == []
  tie_knot(tab, "LRC")
  expect tab.count(css(".refused")) == 1 and tab.count(css(".result")) == 1
  expect out_of_view(tab, size) == []
  next_try(tab)
  tie_knot(tab, an_answer(tab))
  next_try(tab)
  expect tab.is_visible("Guest 2 of 8")
  expect out_of_view(tab, size) == []
}

// Gives the longest reply there is, with four complaints, if a worn knot can bring it.
fn most_refused(tab: BrowserTab) -> Text? {
  request = shown_request(tab)
  worn = shown_worn(tab)
  worn.first_where(knot => request.faults_of(knot, worn).size == 4)?.code()
}

fn play_to_the_balthus(size: (Int, Int)) {
  tab = at_the_coronation(size)
  var was_refused = false
  for _ in 0..7 {
    expect out_of_view(tab, size) == []
    if not was_refused and most_refused(tab) is some(code) {
      was_refused = true
      tie_knot(tab, code)
      expect_all_in_view(tab, size)
      next_try(tab)
    }

    tie_knot(tab, an_answer(tab, sparing: "LCRCLCRLC"))
    next_try(tab)
  }

  expect was_refused
  tie_knot(tab, "LRC")
  expect_all_in_view(tab, size)
  next_try(tab)
  wrap(tab, "LLRCLRCL")
  expect tab.texts(css(".visit h2")) == ["The Archbishop Host"] and tab.count(css(".keepsake")) == 7
  expect tab.texts(css(".request li")) == ["9 wraps", "The Balthus", "LCRCLCRLC"]
  expect tab.texts(css(".readings span")) == ["Left 36 cm", "Right 22 cm", "Stirs: 1 of 3"]
  expect_all_in_view(tab, size)
}

test "the fullest card stays in view on the smallest phone, and in any other window" {
  set_time_limit(15m)
  play_to_the_balthus((360, 600))
}

test "the fullest card stays in view on the smallest phone that's held sideways" {
  set_time_limit(15m)
  play_to_the_balthus((660, 340))
}

test "no warning, notice or long advice hides any of an evening, in any window" {
  set_time_limit(5m)
  size = (360, 600)
  tab = open_game_with(clerks_knots)
  tab.store(:local, "medals", `{"be`)
  tab.reload()
  tab.resize(size.0, size.1)
  tab.set_storage_full(true)
  attend(tab)
  tie_knot(tab, "RLC")
  expect tab.count(css(".bad-save")) == 1 and tab.is_visible("Dismiss")
  expect_all_in_view(tab, size)
  next_try(tab)
  tuck(tab)
  expect tab.has_text(css(".advice"), "The tuck slips out! He stirs. Click, tap or press Space")
  expect_all_in_view(tab, size)
}

test "a tap on an option, below a phone's evening, brings all of the evening back" {
  set_time_limit(120s)
  option = each("Slow swing", "Sound")
  size = (390, 664)
  tab = open_game_with(clerks_knots)
  tab.resize(size.0, size.1)
  attend(tab)
  box = tab.bounding_box(option)
  tab.scroll_by(css("html"), 0.0, box.y + box.height - F64(size.1) + 20.0)
  wait(500ms)
  expect out_of_view(tab, size).has("#stage")
  tab.tap(option)
  wait(500ms)
  expect tab.attribute(option, "aria-pressed") == "true" and drawn_wraps(tab) == ""
  expect out_of_view(tab, size) == []
}
