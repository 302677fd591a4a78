import ./knot { Knot, Region }

// Reads letters such as "LRC".
pub fn wraps_of(code: Str) -> List<Region> {
  code.bytes.map(letter => match letter {
    'L' => Region.left
    'C' => Region.center
    'R' => Region.right
    else => panic("{code} has a letter that isn't a region's")
  })
}

pub fn knot_of(code: Str) -> Knot {
  Knot.from_wraps(wraps_of(code)) else panic("{code} isn't a knot")
}
