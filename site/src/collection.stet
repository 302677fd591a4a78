// The knots that have been discovered, in the order that they were.
import json { Json }
import ./knot { Knot }

pub type Collection { pub readonly knots: List<Knot> }
  // Identical wrap sequences count as one discovery.
  // allow(slow-guard): there are only 254 knots to find.
  claim every later in 0..@knots.size {
    every earlier in 0..later { @knots[earlier].wraps != @knots[later].wraps }
  }

pub Collection is Json

pub fn Collection.new() -> Collection {
  claim result.knots.is_empty()

  Collection { knots: [] }
}

// Returns whether the knot is a discovery.
pub fn Collection.add(edit self, knot: Knot) -> Bool {
  claim result == every known in old @knots { known.wraps != knot.wraps }
  claim if result { @knots == old @knots + [knot] } else { identical(self, old self) }

  if @knots.has(knot) { return false }
  @knots.push(knot)
  true
}

pub fn Collection.has_all(self, other: Collection) -> Bool {
  claim result == every knot in other.knots { @knots.has(knot) }

  other.knots.all(knot => @knots.has(knot))
}

// Adds the knots that only `other` has, after those that are here.
pub fn Collection.add_all(edit self, other: Collection) {
  claim @knots.size >= old @knots.size and @knots[..old @knots.size] == old @knots
  claim @has_all(other)
  claim every knot in @knots { old @knots.has(knot) or other.knots.has(knot) }

  for knot in other.knots { _ = @add(knot) }
}
