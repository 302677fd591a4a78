import ./catalog { knots_of_size }
import ./helpers { knot_of, wraps_of }

test "a knot ends with each side and then the center" {
  code = each("LRC", "RLC", "CLRC", "LCRLCRLC")
  expect Knot.from_wraps(wraps_of(code))?.code() == code
}

test "any other ending, or a repeat, isn't a knot" {
  code = each("", "C", "LC", "LRL", "CLC", "LCRC", "LRCL", "LLRC", "LRCC")
  expect Knot.from_wraps(wraps_of(code)) is none
}

test "every knot's code reads back as that knot, so no other can pass for a classic" {
  for knot in knots_of_size(each(3..=9)) { expect Knot.from_code(knot.code()) == knot }
}

test "symmetry weighs the cloth on each side, and not the number of wraps" {
  expect knot_of("LRC").symmetry() == 75  // That's 6 cm against 8.
  expect knot_of("RLC").symmetry() == 75
  expect knot_of("LRLC").symmetry() == 50     // That's 6 + 10 against 8.
  expect knot_of("LCRCRLC").symmetry() == 91  // That's 6 + 16 against 10 + 14.
  expect knot_of("LRCRLC").symmetry() == 100  // That's 6 + 14 against 8 + 12.
}

test "a knot and its mirror image are equally symmetrical" {
  for knot in knots_of_size(each(3..=9)) {
    mirrored = knot.wraps.map(region => Region.all[2 - Int(region)])
    expect Knot.from_wraps(mirrored)?.symmetry() == knot.symmetry()
  }
}

test "each rating begins where it should" {
  stars = [0, 49, 50, 69, 70, 89, 90, 99, 100].map(symmetry => rating_for(symmetry).stars)
  expect stars == [1, 1, 2, 2, 3, 3, 4, 4, 5]
  expect [0, 50, 70, 90, 100].map(symmetry => rating_for(symmetry).label).join(" ")
    == "Lopsided Rakish Respectable Distinguished Immaculate"
}
