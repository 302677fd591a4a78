import ./catalog { knots_of_size }
import ./helpers { attempt_after }

test "the advice leads to a tuck" {
  expect advice_for(attempt_after("C")) == "To finish, wrap each side and then the center."
  expect advice_for(attempt_after("CR")) == "To finish, wrap left and then center."
  expect advice_for(attempt_after("CRL")) == "Wrap the center, and a tuck will hold."
  expect advice_for(attempt_after("CRLC")).starts_with("Now press and hold")
}

test "it only suggests wrapping on if that can end in a knot" {
  expect advice_for(attempt_after("LRC", occasion: :wedding)).contains("wrap on")
  expect not advice_for(attempt_after("LRC", occasion: :board_meeting)).contains("wrap on")
  expect advice_for(attempt_after("LC")).starts_with("There's too little cloth")
}

test "the quickest finish makes a knot, and no knot that begins the same way is shorter" {
  for whole in knots_of_size(each(3..=7)) {
    for done in 0..=whole.wraps.size {
      finish = quickest_finish(whole.wraps[..done])
      expect knot.Knot.from_wraps(whole.wraps[..done] + finish) is not none
      expect done + finish.size <= whole.wraps.size
    }
  }
}
