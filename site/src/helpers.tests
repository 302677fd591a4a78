import ./collection { Collection }
import ./knot { Knot, Region, parse_wraps }

pub fn wraps_of(code: Str) -> List<Region> {
  parse_wraps(code) else panic("{code} has a letter that isn't a region's")
}

pub fn knot_of(code: Str) -> Knot { Knot.from_code(code) else panic("{code} isn't a knot") }

// Reads codes with spaces between them.
pub fn collection_of(codes: Str) -> Collection {
  var collection = Collection()
  for code in codes.words() { _ = collection.add(knot_of(code)) }
  collection
}
