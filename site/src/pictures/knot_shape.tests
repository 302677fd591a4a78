import ../catalog { knots_of_size }
import ../helpers { wraps_of }

test "a knot bulges on its heavier side, and is even just when it's rated 100%" {
  heavy_on_the_left = build_of(wraps_of("LRLC"))
  expect heavy_on_the_left.left > heavy_on_the_left.right

  for knot in knots_of_size(each(3..=9)) {
    build = build_of(knot.wraps)
    expect (build.left == build.right) == (knot.symmetry() == 100)
  }
}

test "a band is deepest in its own region" {
  deepest = Region.all.map(region => [-1.0, 0.0, 1.0].max_by(across => hem(region, 0.5, across)))
  expect deepest == [some(-1.0), some(0.0), some(1.0)]
}

test "the bands go over and under in turn" {
  expect bands_of(wraps_of("LRLC")).map(band => band.layer) == [:over, :under, :over, :under]
}
