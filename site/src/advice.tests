import ./catalog { knots_of_size }
import ./helpers { attempt_after, hold, tap }

test "the advice leads to a tuck" {
  expect advice_for(attempt_after("C")) == "To finish, wrap each side and then the center."
  expect advice_for(attempt_after("CR")) == "To finish, wrap left and then center."
  expect advice_for(attempt_after("CRL")) == "Wrap the center, and a tuck will hold."
  expect advice_for(attempt_after("CRLC")).starts_with("Now press and hold")
}

test "it says why each stir came, and when the owner has woken" {
  var attempt = attempt_after("L")
  _ = attempt.advance(0.4)
  _ = tap(edit attempt)
  expect advice_for(attempt)
    == "Not the left twice! He stirs. To finish, wrap right and then center."
  _ = hold(edit attempt)
  expect advice_for(attempt)
    == "The tuck slips out! He stirs. To finish, wrap right and then center."
  _ = hold(edit attempt)
  expect advice_for(attempt) == "He's awake! Play dead, then press to try again."
}

test "a wrap with no cloth left is steered to the tuck" {
  var attempt = attempt_after("LRLC")
  _ = attempt.advance(0.4)
  _ = tap(edit attempt)
  expect advice_for(attempt).starts_with("There's no cloth for another wrap. Now press and hold")
  _ = hold(edit attempt)
  expect advice_for(attempt) == "It holds! Press to go on."
}

test "it only suggests wrapping on if that can end in a knot" {
  expect advice_for(attempt_after("LRC", occasion: :wedding)).contains("wrap on")
  expect not advice_for(attempt_after("LRC", occasion: :board_meeting)).contains("wrap on")
  expect advice_for(attempt_after("LC")).starts_with("There's too little cloth")
}

test "the quickest finish makes a knot, and no knot that begins the same way is shorter" {
  for whole in knots_of_size(each(3..=7)) {
    for done in 0..=whole.wraps.size {
      finish = quickest_finish(whole.wraps[..done])
      expect knot.Knot.from_wraps(whole.wraps[..done] + finish) is not none
      expect done + finish.size <= whole.wraps.size
    }
  }
}
