import ./helpers { knot_of }

test "the knots of four wraps are listed from left to right" {
  expect knots_of_size(4).map(knot => knot.code()) == ["LRLC", "CLRC", "CRLC", "RLRC"]
}

test "those that begin on the left are Fink and Mao's 85" {
  counts = List.filled_by(7, i => knots_of_size(3 + i).count(knot => knot.wraps[0] == :left))
  expect counts == [1, 1, 3, 5, 11, 21, 43]
}

test "each of the 254 knots has a name of its own" {
  var names = Set<Text>()
  for size in 3..=9 {
    for knot in knots_of_size(size) { names.add(name_of(knot)) }
  }

  expect names.size == 254
}

test "a classic goes by its real name, and its mirror image doesn't" {
  for classic in Classic.all { expect name_of(classic.knot()) == classic.title }
  expect name_of(knot_of("RLC")) == "Eager Handshake"
}

test "the 14 classics begin on the left, and have their real numbers of wraps and centers" {
  shapes = Classic.all.map(classic => {
    wraps = classic.knot().wraps
    expect wraps[0] == :left
    "{wraps.size}/{wraps.count(region => region == :center)}"
  })

  expect shapes.join(" ") == "3/1 4/1 5/1 5/2 5/2 6/1 6/2 7/2 7/3 8/2 8/3 9/2 9/3 9/4"
}
