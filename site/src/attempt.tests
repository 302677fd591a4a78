import ./helpers { attempt_after, hold, knot_of, tap, wrap_each, wraps_of }

test "a wrap goes where the press began, however late it's let go" {
  var attempt = Attempt(:interview)
  attempt.press()
  expect attempt.advance(0.5) is none
  expect attempt.release() == :wrapped(:center)
}

test "a long press tucks, and nothing happens after that" {
  var attempt = attempt_after("LRC")
  expect hold(edit attempt) == :tucked(knot_of("LRC"))
  expect hold(edit attempt) is none
  expect tap(edit attempt) is none
  expect attempt.ending() == :tied(knot_of("LRC"))
}

test "a repeat and a slipped tuck each stir the owner, and the third stir wakes him" {
  var attempt = attempt_after("LR")
  expect hold(edit attempt) == :slipped
  _ = attempt.advance(0.4)
  expect tap(edit attempt) == :repeated(:right)
  expect attempt.tie.wraps == wraps_of("LR") and attempt.ending() is none
  expect hold(edit attempt) == :slipped
  expect attempt.ending() == :woken
}

test "neither good wraps nor time take a stir away" {
  var attempt = Attempt(:interview)
  expect hold(edit attempt) == :slipped and hold(edit attempt) == :slipped
  _ = attempt.advance(3600.0)
  wrap_each(edit attempt, "LRC")
  expect attempt.stirs == 2 and attempt.ending() is none

  // The third stir loses the knot, although a tuck would have held.
  _ = attempt.advance(0.4)
  expect tap(edit attempt) == :repeated(:center)
  expect hold(edit attempt) is none and attempt.ending() == :woken
}

test "the second half of a double click is ignored" {
  var attempt = attempt_after("L")
  expect tap(edit attempt) is none
  expect attempt.stirs == 0
}

test "a press becomes a long one at 0.55 s, and pressing again doesn't start it over" {
  var attempt = Attempt(:interview)
  attempt.press()
  expect attempt.advance(0.275) is none and attempt.press_progress() == 0.5
  attempt.press()
  expect attempt.advance(0.27) is none
  expect attempt.advance(0.01) == :slipped
}

test "the swing rests for 0.4 s after a move, and then a press counts again" {
  var attempt = attempt_after("C")
  _ = attempt.advance(0.39)
  expect tap(edit attempt) is none and attempt.angle() == 0.0
  _ = attempt.advance(0.02)
  _ = attempt.advance(0.0001)
  expect attempt.angle() < 0.0
  expect tap(edit attempt) == :repeated(:center)
}

test "a short press that begins in a rest is ignored, even if it outlasts the rest" {
  var attempt = attempt_after("C")
  attempt.press()
  expect attempt.advance(0.5) is none
  expect attempt.release() is none
}

test "a canceled press neither wraps nor tucks" {
  var attempt = Attempt(:interview)
  attempt.press()
  attempt.cancel_press()
  expect attempt.advance(1.0) is none
  expect attempt.release() is none
}

test "running out of cloth ends the try, unless a tuck would hold" {
  expect attempt_after("LRCL").ending() == :out_of_cloth

  var attempt = attempt_after("LRLC")
  _ = attempt.advance(0.4)
  expect tap(edit attempt) == :too_short
  expect attempt.ending() is none and attempt.stirs == 0
}
