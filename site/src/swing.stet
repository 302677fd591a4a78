// The pendulum. Angles are in degrees from straight down, and those to the right are positive.
import math { tau }
import ./career { Occasion }
import ./knot { Region }
import ./tie { Tie }

// The three regions are equal slices of a fan below the collar.
pub const region_degrees = 40.0
const widest_degrees = 47.0

// `cycle` goes from 0 to 1 as the end swings from the center to the left, to the right and back.
pub fn angle_at(cycle: F64) -> F64 { -widest_degrees * (cycle * tau).sin() }

// From -1, at full speed to the left, to 1, at full speed to the right.
pub fn speed_at(cycle: F64) -> F64 { -(cycle * tau).cos() }

pub fn region_at(angle: F64) -> Region {
  claim (result == :left) == (angle < -20.0)
  claim (result == :right) == (angle > 20.0)

  // Anywhere on the fan, the end is inside the slice that's drawn for its region.
  claim if -60.0 <= angle <= 60.0 {
    middle_of(result) - region_degrees / 2.0 <= angle <= middle_of(result) + region_degrees / 2.0
  }

  if angle < -region_degrees / 2.0 { return :left }
  if angle > region_degrees / 2.0 { :right } else { :center }
}

pub table middle_of(region: Region) -> F64 {
  :left   => -region_degrees
  :center => 0.0
  :right  => region_degrees
}

// A grand occasion makes the tie nervous, and a short tail swings faster, as any pendulum does.
pub fn seconds_per_cycle(occasion: Occasion, tie: Tie) -> F64 {
  untied = 3.8 - 0.2 * F64(Int(occasion))
  untied * (0.4 + 0.6 * F64(tie.tail) / F64(tie.length)).sqrt()
}
