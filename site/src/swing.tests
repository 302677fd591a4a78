test "the end passes the center, the left, the center and the right" {
  regions = [0.0, 0.25, 0.5, 0.75].map(cycle => region_at(angle_at(cycle)))
  expect regions == [:center, :left, :center, :right]
  for region in Region.all { expect region_at(middle_of(region)) == region }
}

test "the swing spends as long on the left as on the right, and never leaves the fan" {
  angles = List.filled_by(1000, step => angle_at(F64(step) / 1000.0))
  shares = Region.all.map(region => angles.count(angle => region_at(angle) == region))
  expect shares == [361, 278, 361]
  expect angles.all(angle => angle.abs() < 60.0)
}

test "each wrap quickens the swing, but the center always lasts a quarter of a second" {
  occasion = Occasion.all[each(0..6)]
  var tie = Tie(occasion.length)
  while tie.can_wrap() {
    before = seconds_per_cycle(occasion, tie)
    expect tie.wrap(Region.all[tie.wraps.size % 3]) == :wrapped
    expect seconds_per_cycle(occasion, tie) < before
  }

  expect region_at(angle_at(0.125 / seconds_per_cycle(occasion, tie))) == :center
}
