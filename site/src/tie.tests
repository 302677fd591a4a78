import ./helpers { knot_of, wraps_of }

test "each wrap takes 2 cm more of the tail than the last" {
  var tie = Tie(60), tails = List<Int>()
  for region in wraps_of("LRLC") {
    expect tie.tuck() is none
    expect tie.wrap(region) == :wrapped
    tails.push(tie.tail)
  }

  expect tails == [54, 46, 36, 24]
  expect tie.wrap(:left) == :too_short
  expect tie.tuck() == knot_of("LRLC")
}

test "a wrap may leave exactly the shortest tail" {
  expect Tie(26).can_wrap() and not Tie(25).can_wrap()
}

test "the count of wraps left goes down by one with each, to none" (
  spare: u8,
  regions: List<Region>,
) {
  var tie = Tie(shortest_tail + Int(spare))
  for region in regions {
    before = tie.wraps_left()
    match tie.wrap(region) {
      :wrapped => expect tie.wraps_left() == before - 1
      :same_region => expect tie.wraps_left() == before and before > 0
      :too_short => expect before == 0
    }
  }
}
