// The line under the stage, which says what just happened and what to do next.
import ./attempt { Attempt }
import ./catalog { name_of }
import ./evening { Evening }
import ./knot { Knot, Region }
import ./tie { Tie }

// Whether `finish` can follow `wraps` with no repeat, and end so that a tuck holds.
spec fn can_finish(wraps: [Region], finish: [Region]) -> Bool {
  all = wraps + finish
  n = all.size
  n >= 3
    and all[n - 1] == :center
    and all[n - 3..n - 1].has(:left)
    and all[n - 3..n - 1].has(:right)
    and every i in max(1, wraps.size)..n { all[i - 1] != all[i] }
}

// Just `count` more wraps after which a tuck would hold, or none if there are no such wraps.
fn exact_finish(wraps: [Region], count: Int) -> List<Region>? {
  require count <= 3
  claim if result is some(finish) { finish.size == count and can_finish(wraps, finish) }

  // No knot that could still be made is given up.
  claim every knot: Knot {
    if count >= 0 and knot.wraps.size == wraps.size + count and knot.wraps[..wraps.size] == wraps {
      result is not none
    }
  }

  match (count, wraps) {
    (0, [.., :left, :right, :center] | [.., :right, :left, :center]) => []
    (1, [.., :left, :right] | [.., :right, :left]) => [:center]
    (2, [.., :left]) => [:right, :center]
    (2, [.., :right]) => [:left, :center]
    (3, [.., :left]) => [:right, :left, :center]
    (3, _) => [:left, :right, :center]
    else => none
  }
}

// The fewest wraps after which a tuck would hold.
fn quickest_finish(wraps: [Region]) -> List<Region> {
  claim can_finish(wraps, result)
  claim every knot: Knot {
    if knot.wraps.size >= wraps.size and knot.wraps[..wraps.size] == wraps {
      knot.wraps.size >= wraps.size + result.size
    }
  }

  for count in 0..=3 {
    if exact_finish(wraps, count) is some(finish) { return finish }
  }

  panic("any wraps can be finished by three more")
}

const first_step = "Click, tap or press Space to wrap the tie where it's swinging. Don't wake him."

fn finishing_step(finish: [Region]) -> Text {
  match finish {
    [] => "Now press and hold until the ring closes, to tuck."
    [_] => "Wrap the center, and a tuck will hold."
    [side, _] => "To finish, wrap {side.name} and then center."
    else => "To finish, wrap each side and then the center."
  }
}

fn step_toward_any_knot(tie: Tie) -> Text {
  if tie.wraps.is_empty() { return first_step }
  finish = quickest_finish(tie.wraps)
  if finish.size > tie.wraps_left() {
    return "There's too little cloth to finish. Untie, and try again."
  }

  if finish.is_empty() and tie.wraps_left() >= 3 {
    return "Press and hold to tuck, or wrap on for a grander knot."
  }

  finishing_step(finish)
}

// The step toward a knot of `size` wraps. Any wraps can be finished by three more.
fn step_toward(size: Int, wraps: [Region]) -> Text {
  if wraps.is_empty() { return first_step }
  to_go = size - wraps.size
  if to_go > 3 {
    return "Keep wrapping. That's {wraps.size} of the {size} wraps."
  }

  finish = exact_finish(wraps, to_go)
    else return "This can't make a knot of {size} wraps. Untie, and try again."
  finishing_step(finish)
}

// The wraps that a guide still needs, or none if the tie has strayed from it.
pub fn rest_of(guide: Knot?, tie: Tie) -> List<Region>? {
  wraps = try guide?.wraps
  done = tie.wraps.size
  if done > wraps.size or wraps[..done] != tie.wraps { return none }
  wraps[done..]
}

fn guide_step(guide: Knot?, tie: Tie) -> Text? {
  name = name_of(try guide)
  match try rest_of(guide, tie) {
    [] => "That's the {name}. Press and hold to tuck."
    [region, ..] => "For the {name}, press as the tie swings {region.name}."
  }
}

// Says what just happened, and then the next step unless the try is over.
fn report_then_step(attempt: Attempt, step: Str) -> Text {
  match attempt.ending() {
    some(:tied(_)) => return "It holds! Press to go on."
    some(:woken) => return "He's awake! Play dead, then press to try again."
    some(:out_of_cloth) => return "The cloth ran out before a tuck would hold. Press to try again."
    none => {}
  }

  match attempt.last_move {
    some(:repeated(region)) => "Not the {region.name} twice! He stirs. {step}"
    some(:slipped) => "The tuck slips out! He stirs. {step}"
    some(:too_short) => "There's no cloth for another wrap. {step}"
    else => step
  }
}

pub fn practice_advice(attempt: Attempt, guide: Knot? = none) -> Text {
  step = guide_step(guide, attempt.tie) else step_toward_any_knot(attempt.tie)
  report_then_step(attempt, step)
}

pub fn evening_advice(evening: Evening) -> Text {
  match evening.outcome() {
    some(:earned(medal)) => return "That's every guest, and a {medal.name} medal! Press to go on."
    some(:woken) => return "He's awake! The evening is over."
    some(:out_of_time | :walked_out) => return "The evening is over."
    none => {}
  }

  match evening.verdict() {
    some([]) => "It pleases! Press for the next guest."
    some(_) => "It holds, but it doesn't please. Press to try again."
    none => {
      step = step_toward(evening.request().wraps, evening.attempt.tie.wraps)
      report_then_step(evening.attempt, step)
    }
  }
}
