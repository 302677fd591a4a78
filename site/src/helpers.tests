import ./attempt { Attempt, Move }
import ./career { Occasion }
import ./catalog { knots_of_size, sizes }
import ./collection { Collection }
import ./knot { Knot, Region, parse_wraps }
import ./request { Request }

pub fn wraps_of(code: Str) -> List<Region> {
  parse_wraps(code) else panic("{code} has a letter that isn't a region's")
}

pub fn knot_of(code: Str) -> Knot { Knot.from_code(code) else panic("{code} isn't a knot") }

// Reads codes with spaces between them.
pub fn collection_of(codes: Str) -> Collection {
  var collection = Collection()
  for code in codes.words() { _ = collection.add(knot_of(code)) }
  collection
}

pub fn codes_up_to(most_wraps: Int) -> Text {
  sizes
    .filter(size => size <= most_wraps)
    .flat_map(knots_of_size)
    .map(knot => knot.code())
    .join(" ")
}

pub fn tap(edit attempt: Attempt) -> Move? {
  attempt.press()
  attempt.release()
}

pub fn hold(edit attempt: Attempt) -> Move? {
  attempt.press()
  move = attempt.advance(0.6)
  expect attempt.release() is none
  move
}

// Waits for the swing to reach each region in turn, and wraps there.
pub fn wrap_each(edit attempt: Attempt, code: Str) {
  for region in wraps_of(code) {
    while attempt.aim() != region { _ = attempt.advance(0.05) }
    expect tap(edit attempt) == :wrapped(region)
  }
}

pub fn attempt_after(code: Str, occasion: Occasion = :interview) -> Attempt {
  var attempt = Attempt(occasion)
  wrap_each(edit attempt, code)
  attempt
}

// The knots that would please a guest, given those that have pleased already.
pub fn answers_to(request: Request, worn: [Knot]) -> List<Knot> {
  knots_of_size(request.wraps).filter(knot => request.faults_of(knot, worn).is_empty())
}
