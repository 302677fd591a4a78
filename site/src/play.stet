// The tie is either practicing or out for an evening. Presses and frames go through here, so that
// the code that takes them needn't ask which.
import ./attempt { Attempt, Move }
import ./evening { Evening }

pub type Play = practice(Attempt) | out(Evening)

pub fn Play.attempt(self) -> read Attempt {
  match self {
    :practice(attempt) => attempt
    :out(evening) => evening.attempt
  }
}

pub fn Play.evening(self) -> read Evening? {
  if self is :out(evening) { evening } else { none }
}

pub fn Play.press(edit self) {
  match edit self {
    :practice(attempt) => attempt.press()
    :out(evening) => evening.press()
  }
}

pub fn Play.cancel_press(edit self) {
  match edit self {
    :practice(attempt) => attempt.cancel_press()
    :out(evening) => evening.cancel_press()
  }
}

pub fn Play.release(edit self) -> Move? {
  match edit self {
    :practice(attempt) => attempt.release()
    :out(evening) => evening.release()
  }
}

// Lets `seconds` pass for the try, and `elapsed` for an evening's clock.
pub fn Play.advance(edit self, seconds: F64, elapsed: F64, pace: F64) -> Move? {
  match edit self {
    :practice(attempt) => attempt.advance(seconds, pace: pace)
    :out(evening) => evening.advance(seconds, elapsed, pace: pace)
  }
}
