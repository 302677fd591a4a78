// The line under the stage, which says what just happened and what to do next.
import ./attempt { Attempt }
import ./knot { Region }
import ./tie { Tie }

// The fewest wraps after which a tuck would hold.
fn quickest_finish(wraps: [Region]) -> List<Region> {
  match wraps {
    [.., :left, :right, :center] | [.., :right, :left, :center] => []
    [.., :left, :right] | [.., :right, :left] => [:center]
    [.., :left] => [:right, :center]
    [.., :right] => [:left, :center]
    else => [:left, :right, :center]
  }
}

fn next_step(tie: Tie) -> Text {
  if tie.wraps.is_empty() {
    return "Click, tap or press Space to wrap the tie where it's swinging."
  }

  finish = quickest_finish(tie.wraps)
  if finish.size > tie.wraps_left() {
    return "There's too little cloth to finish. Untie, and try again."
  }

  match finish {
    [] if tie.wraps_left() >= 3 => "Press and hold to tuck, or wrap on for a grander knot."
    [] => "Now press and hold until the ring closes, to tuck."
    [_] => "Wrap the center, and a tuck will hold."
    [side, _] => "To finish, wrap {side.name} and then center."
    else => "To finish, wrap each side and then the center."
  }
}

pub fn advice_for(attempt: Attempt) -> Text {
  match attempt.ending() {
    some(:tied(_)) => return "It holds! Press to go on."
    some(:woken) => return "He's awake! Play dead, then press to try again."
    some(:out_of_cloth) => return "The cloth ran out before a tuck would hold. Press to try again."
    none => {}
  }

  step = next_step(attempt.tie)
  match attempt.last_move {
    some(:repeated(region)) => "Not the {region.name} twice! He stirs. {step}"
    some(:slipped) => "The tuck slips out! He stirs. {step}"
    some(:too_short) => "There's no cloth for another wrap. {step}"
    else => step
  }
}
