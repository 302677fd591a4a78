import ./knot { Knot, Region, parse_wraps }

pub fn wraps_of(code: Str) -> List<Region> {
  parse_wraps(code) else panic("{code} has a letter that isn't a region's")
}

pub fn knot_of(code: Str) -> Knot { Knot.from_code(code) else panic("{code} isn't a knot") }
