// How the wide end hangs at each moment, as it swings or acts out a move.
import math { pi }
import ../attempt { Attempt }
import ../knot { layer_at }

// The wide end turns about a point this far below the top of the knot.
pub const pivot_y = 34.0

// `bend` is how far the middle of the blade trails to one side.
pub data Pose { angle: F64, length: F64, bend: F64, is_in_front: Bool = false }

pub fn pose_of(attempt: Attempt) -> Pose {
  tie = attempt.tie
  length = 110.0 + 180.0 * F64(tie.tail) / F64(tie.length)
  var pose = Pose { angle: attempt.angle(), length, bend: 0.08 * length * attempt.speed() }

  progress = attempt.move_progress()
  to_go = (1.0 - progress) * (1.0 - progress)
  match attempt.last_move {
    some(:wrapped(_)) => {
      // The end whirls once round the knot: in front of it one way, or behind it the other.
      is_over = layer_at(tie.wraps.size - 1) == :over
      pose.angle += to_go * (if is_over { 360.0 } else { -360.0 })
      pose.length *= 1.0 - 0.5 * (pi * progress).sin()
      pose.is_in_front = is_over and progress < 0.8
    }
    some(:tucked(_)) => pose.length *= 1.0 - 0.55 * (pi * progress).sin()
    some(:repeated(_) | :slipped | :too_short) =>
      pose.angle += 12.0 * to_go * (6.0 * pi * progress).sin()
    none => {}
  }

  // When a try is over, the end drops straight down.
  if attempt.ending() is not none {
    pose.angle -= attempt.angle() * (1.0 - to_go)
    pose.bend *= to_go
  }

  pose
}

// The blade's outline, hanging straight down from the pivot.
pub fn Pose.outline(self) -> Text {
  (bend, tip) = (@bend.round_to(1), @length.round_to(1))
  (waist, corner) = (tip / 2.0, tip - 36.0)
  "M-10 0Q{bend - 30.0} {waist} -38 {corner}L0 {tip}L38 {corner}Q{bend + 30.0} {waist} 10 0z"
}
