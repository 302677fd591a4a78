// A tie that's being knotted. Lengths are whole centimeters, so none is lost to rounding.
import ./knot { Knot, Region, can_hold_tuck, cloth_at, region_cloth }

// A wrap has to leave this much hanging, or there would be nothing to tuck.
pub const shortest_tail = 20

pub type Length = Int where it >= shortest_tail
pub type WrapResult = wrapped | same_region | too_short

// The cloth in a knot of so many wraps, added up one wrap at a time.
spec fn knot_cloth(count: Size) -> Int {
  claim result == count * (count + 5)

  if count == 0 { 0 } else { knot_cloth(count - 1) + cloth_at(count - 1) }
}

// The scales and the tape measure agree: each centimeter of the knot is in just one region.
pub proof fn the_regions_share_the_knot(wraps: [Region], count: Size) {
  require count == wraps.size
  claim region_cloth(wraps, :left) + region_cloth(wraps, :center) + region_cloth(wraps, :right)
    == knot_cloth(count)

  if count > 0 { the_regions_share_the_knot(wraps[..count - 1], count - 1) }
}

pub type Tie {
  pub readonly length: Length,
  pub readonly wraps: List<Region>,
  pub readonly tail: Int,
}
  // The same region is never wrapped twice in a row.
  claim every i in 1..@wraps.size { @wraps[i - 1] != @wraps[i] }
  // The knot and the tail together keep the tie's length.
  claim knot_cloth(@wraps.size) + @tail == @length
  // The knot never swallows the end that has to be tucked.
  claim @tail >= shortest_tail

pub fn Tie.new(length: Length) -> Tie {
  claim result.length == length and result.wraps.is_empty()

  Tie { length, wraps: [], tail: length }
}

// The cloth that's in the knot.
pub fn Tie.knotted(self) -> Int {
  claim result == knot_cloth(@wraps.size)

  @length - @tail
}

fn Tie.next_cloth(self) -> Int { cloth_at(@wraps.size) }

pub fn Tie.can_wrap(self) -> Bool {
  claim result == (knot_cloth(@wraps.size) + cloth_at(@wraps.size) + 20 <= @length)

  @tail - @next_cloth() >= shortest_tail
}

pub fn Tie.wrap(edit self, region: Region) -> WrapResult {
  spec has_room = old @tail - cloth_at(old @wraps.size) >= shortest_tail
  claim (result == :wrapped) == (has_room and old @wraps.last() != region)
  claim (result == :too_short) == not has_room
  claim if result == :wrapped { @wraps == old @wraps + [region] } else { identical(self, old self) }
  claim @length == old @length

  if not @can_wrap() { return :too_short }
  if @wraps.last() == region { return :same_region }
  @tail -= @next_cloth()
  @wraps.push(region)
  :wrapped
}

// The knot that a tuck would make now, or none if it would slip out.
pub fn Tie.tuck(self) -> Knot? {
  claim (result is not none) == can_hold_tuck(@wraps)
  claim if result is some(knot) { knot.wraps == @wraps }

  Knot.from_wraps(@wraps)
}

// How many more wraps there's cloth for.
pub fn Tie.wraps_left(self) -> Int {
  claim result >= 0
  claim knot_cloth(@wraps.size + result) + 20 <= @length < knot_cloth(@wraps.size + result + 1) + 20

  var spare = @tail - shortest_tail, count = 0
  while spare >= cloth_at(@wraps.size + count) {
    invariant knot_cloth(@wraps.size + count) + spare + shortest_tail == @length

    spare -= cloth_at(@wraps.size + count)
    count += 1
  }

  count
}
