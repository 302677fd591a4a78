// What a knot is, how much cloth it takes, and how symmetrical it is.
import json { Json }

// The sides are as the player sees them.
pub table Region | label: Str | letter: Str {
  left           | "Left"     | "L"
  center         | "Center"   | "C"
  right          | "Right"    | "R"
}

pub type Layer = over | under

// Positions count from 0, so a knot begins with a wrap over.
pub fn layer_at(position: Size) -> Layer {
  claim if position == 0 { result == :over }

  if position % 2 == 0 { :over } else { :under }
}

// The centimeters that a wrap uses. It has to go round all the wraps before it.
pub fn cloth_at(position: Size) -> Int { 6 + 2 * position }

pub proof fn each_wrap_turns_over_and_uses_more(position: Size, next: Size) {
  require next == position + 1
  claim layer_at(next) != layer_at(position)
  claim cloth_at(next) > cloth_at(position) > 0
  claim cloth_at(0) == 6 and cloth_at(next) == cloth_at(position) + 2
}

pub fn has_no_repeat(wraps: [Region]) -> Bool {
  claim result == every i in 1..wraps.size { wraps[i - 1] != wraps[i] }

  for i in 1..wraps.size {
    if wraps[i - 1] == wraps[i] { return false }
  }

  true
}

// A tuck needs the last three wraps to be one to each side, and then the center.
pub fn can_hold_tuck(wraps: [Region]) -> Bool {
  spec n = wraps.size
  claim result
    == (n >= 3
      and wraps[n - 1] == :center
      and wraps[n - 3..n - 1].has(:left)
      and wraps[n - 3..n - 1].has(:right))

  wraps is [.., :left, :right, :center] | [.., :right, :left, :center]
}

// A finished knot is nothing but its wraps, so two with the same wraps are equal.
pub type Knot { pub readonly wraps: List<Region> }
  claim has_no_repeat(@wraps) and can_hold_tuck(@wraps)

pub Knot is Json

pub fn Knot.from_wraps(wraps: [Region]) -> Knot? {
  claim (result is not none) == (has_no_repeat(wraps) and can_hold_tuck(wraps))
  claim if result is some(knot) { knot.wraps == wraps }

  if has_no_repeat(wraps) and can_hold_tuck(wraps) { Knot { wraps } } else { none }
}

// The wraps as letters, such as "LRC".
pub fn Knot.code(self) -> Text { @wraps.map(region => region.letter).join("") }

pub fn Knot.from_code(code: Str) -> Knot? { Knot.from_wraps(try parse_wraps(code)) }

pub fn parse_wraps(code: Str) -> List<Region>? {
  var wraps = List<Region>()
  for letter in code.chars {
    wraps.push(try Region.all.first_where(region => region.letter == "{letter}"))
  }

  wraps
}

// Each wrap adds its cloth to its own region, and to no other.
pub spec fn region_cloth(wraps: [Region], region: Region) -> Int {
  last = wraps.last() else return 0
  earlier = wraps[..wraps.size - 1]
  region_cloth(earlier, region) + (if last == region { 6 + 2 * earlier.size } else { 0 })
}

// The centimeters that have been wrapped in one region.
pub fn cloth_in(wraps: [Region], region: Region) -> Int {
  claim result == region_cloth(wraps, region)
  claim result >= 0
  claim if wraps.has(region) { result > 0 }

  var total = 0
  for position, wrapped in wraps {
    if wrapped == region { total += cloth_at(position) }
  }

  total
}

// The cloth on the lighter side, as a percentage of that on the heavier one, rounded down.
pub fn Knot.symmetry(self) -> Int {
  spec lighter = min(cloth_in(@wraps, :left), cloth_in(@wraps, :right))
  spec heavier = max(cloth_in(@wraps, :left), cloth_in(@wraps, :right))
  claim result * heavier <= 100 * lighter < (result + 1) * heavier
  claim 0 <= result <= 100
  claim (result == 100) == (cloth_in(@wraps, :left) == cloth_in(@wraps, :right))

  left = cloth_in(@wraps, :left)
  right = cloth_in(@wraps, :right)
  100 * min(left, right) / max(left, right)
}

pub table Rating | label: Str      | stars: Int {
  lopsided       | "Lopsided"      | 1
  rakish         | "Rakish"        | 2
  respectable    | "Respectable"   | 3
  distinguished  | "Distinguished" | 4
  immaculate     | "Immaculate"    | 5
}

pub table rating_for(symmetry: Int) -> Rating {
  100     => :immaculate
  90..=99 => :distinguished
  70..=89 => :respectable
  50..=69 => :rakish
  else    => :lopsided
}
