// What an evening keeps in view, in the windows that it has to fit.
import test_tabs { BrowserTab, css, wait }
import ./helpers { codes_up_to }
import ./player { an_answer, attend, next_try, open_game_with, tie_knot, wrap }

with test_tabs

fn at_the_coronation(size: (Int, Int)) -> BrowserTab {
  tab = open_game_with(codes_up_to(9))
  tab.click(css("[role=tab]", showing: "3 wraps"))  // A short book nearly halves a test's time.
  tab.resize(size.0, size.1)
  attend(tab, :coronation)
  tab
}

// The parts of an evening that aren't wholly inside a window of this size.
fn out_of_view(tab: BrowserTab, size: (Int, Int)) -> List<Text> {
  var parts: List<Text> = ["#stage", ".prompt button", ".clock", ".request", ".speech"]
  if tab.count(css(".result")) > 0 { parts.push(".result") }

  // The card has the stirs and each side's cloth, or else the workbench does.
  parts += if tab.count(css(".readings")) > 0 { [".readings"] } else { [".workbench"] }
  parts.filter(part => {
    box = tab.bounding_box(css(part))
    box.x < 0.0
      or box.y < 0.0
      or box.x + box.width > F64(size.0)
      or box.y + box.height > F64(size.1)
  })
}

test "a short screen shows all of an evening, through Untie, a refusal and the next guest" {
  set_time_limit(5m)
  size = each((360, 600), (390, 664), (660, 340), (844, 390), (850, 700))
  tab = at_the_coronation(size)
  expect out_of_view(tab, size) == []
  wrap(tab, "L")
  tab.click("Untie")
  wait(500ms)
  expect out_of_view(tab, size) == []
  tie_knot(tab, "LRC")
  expect tab.count(css(".refused")) == 1 and tab.count(css(".result")) == 1
  expect out_of_view(tab, size) == []
  next_try(tab)
  tie_knot(tab, an_answer(tab))
  next_try(tab)
  expect tab.is_visible("Guest 2 of 8")
  expect out_of_view(tab, size) == []
}
