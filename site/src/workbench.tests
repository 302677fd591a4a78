import test_tabs { css }
import ./player { open_game, wrap }

with test_tabs

test "the figures follow the wraps, and a repeat costs a stir but no cloth" {
  tab = open_game()
  expect tab.texts(css(".lengths")) == ["Knot 0 cm + tail 60 cm = 60 cm of polyester"]
  wrap(tab, "LRRL")
  expect tab.texts(css(".slots li"))
    == ["over L 6 cm", "under R 8 cm", "over L 10 cm", "under 12 cm"]
  expect tab.texts(css(".lengths")) == ["Knot 24 cm + tail 36 cm = 60 cm of polyester"]
  expect tab.texts(css(".scales p")) == ["Left 16 cm", "Right 8 cm"]
  expect tab.is_visible("Stirs: 1 of 3")
}

test "the tape is to scale, and the heavier weight is the larger and the lower" {
  tab = open_game()
  tab.set_reduced_motion(true)
  wrap(tab, "LRL")
  whole = tab.bounding_box(css(".tape")).width
  parts = tab.bounding_boxes(css(".tape span")).map(box => (60.0 * box.width / whole).round())
  expect parts == [6.0, 8.0, 10.0, 16.0, 20.0]

  weights = tab.bounding_boxes(css(".weight"))
  expect weights[0].height > weights[1].height and weights[0].y > weights[1].y
}
