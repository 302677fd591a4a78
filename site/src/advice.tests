import ./catalog { knots_of_size }
import ./helpers { attempt_after, hold, tap, wraps_of }

test "the advice leads to a tuck" {
  expect practice_advice(attempt_after("C")) == "To finish, wrap each side and then the center."
  expect practice_advice(attempt_after("CR")) == "To finish, wrap left and then center."
  expect practice_advice(attempt_after("CRL")) == "Wrap the center, and a tuck will hold."
  expect practice_advice(attempt_after("CRLC")).starts_with("Now press and hold")
}

test "it says why each stir came, and when the owner has woken" {
  var attempt = attempt_after("L")
  _ = attempt.advance(0.4)
  _ = tap(edit attempt)
  expect practice_advice(attempt)
    == "Not the left twice! He stirs. To finish, wrap right and then center."
  _ = hold(edit attempt)
  expect practice_advice(attempt)
    == "The tuck slips out! He stirs. To finish, wrap right and then center."
  _ = hold(edit attempt)
  expect practice_advice(attempt) == "He's awake! Play dead, then press to try again."
}

test "a wrap with no cloth left is steered to the tuck" {
  var attempt = attempt_after("LRLC")
  _ = attempt.advance(0.4)
  _ = tap(edit attempt)
  expect practice_advice(attempt)
    .starts_with("There's no cloth for another wrap. Now press and hold")
  _ = hold(edit attempt)
  expect practice_advice(attempt) == "It holds! Press to go on."
}

test "it only suggests wrapping on if that can end in a knot" {
  expect practice_advice(attempt_after("LRC", occasion: :wedding)).contains("wrap on")
  expect not practice_advice(attempt_after("LRC", occasion: :board_meeting)).contains("wrap on")
  expect practice_advice(attempt_after("LC")).starts_with("There's too little cloth")
}

test "the quickest finish makes a knot, and no knot that begins the same way is shorter" {
  for whole in knots_of_size(each(3..=7)) {
    for done in 0..=whole.wraps.size {
      finish = quickest_finish(whole.wraps[..done])
      expect knot.Knot.from_wraps(whole.wraps[..done] + finish) is not none
      expect done + finish.size <= whole.wraps.size
    }
  }
}

test "a guest's number of wraps decides when to finish, tuck or untie" {
  for (size, code, step) in [
    (7, "LR", "Keep wrapping. That's 2 of the 7 wraps."),
    (7, "LRC", "Keep wrapping. That's 3 of the 7 wraps."),
    (7, "LRCL", "To finish, wrap each side and then the center."),
    (7, "LRCLRC", "This can't make a knot of 7 wraps. Untie, and try again."),
    (7, "LRLRL", "To finish, wrap right and then center."),
    (7, "LRLRLR", "Wrap the center, and a tuck will hold."),
    (7, "LRLRLRC", "Now press and hold until the ring closes, to tuck."),
    (6, "LRLRLC", "Now press and hold until the ring closes, to tuck."),
    (6, "LRLRLR", "This can't make a knot of 6 wraps. Untie, and try again."),
    (6, "LRLRLRC", "This can't make a knot of 6 wraps. Untie, and try again."),
  ] {
    expect step_toward(size, wraps_of(code)) == step
  }

  expect practice_advice(attempt_after("LR", occasion: :opera))
    == "Wrap the center, and a tuck will hold."
}

test "whatever has been wrapped, the step agrees with the list of knots of that size" {
  set_time_limit(120s)
  size = each(3..=9)
  knots = knots_of_size(size)
  var sequences: List<List<Region>> = [[]]
  for done in 1..=min(size + 1, 9) {
    sequences = sequences.flat_map(
      wraps => Region.all.filter(region => wraps.last() != region).map(region => wraps + [region])
    )
    for wraps in sequences {
      step = step_toward(size, wraps)
      reachable = knots.filter(knot => done <= size and knot.wraps[..done] == wraps)
      expect step.contains("Untie") == reachable.is_empty()
      if reachable.is_empty() { continue }
      expect step.contains("to tuck") == (done == size)
      expect step.starts_with("Wrap the center") == (done == size - 1)
      expect step.contains("each side") == (done == size - 3)
      expect step.starts_with("Keep wrapping") == (done < size - 3)
      if done == size - 2 {
        expect step == "To finish, wrap {reachable[0].wraps[done].name} and then center."
      }
    }
  }
}
