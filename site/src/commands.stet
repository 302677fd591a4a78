// What the player can do besides wrapping and tucking. Each of these leads to a new try, or to the
// end of an evening.
import ./acceptances
import ./career { Occasion, can_attend }
import ./clock
import ./frames
import ./game
import ./guide
import ./knot { Knot }
import ./news
import ./progress

// The time since the last frame belongs to the try that's being left, and not to the next.
pub fn go_on(at_ms: F64) {
  frames.let_time_pass(0.0, at_ms)
  start_over()
}

fn start_over() {
  Window.focus("stage")
  game.start_try()
  news.announce_what_waits()
}

pub fn follow(knot: Knot) {
  guide.start(knot)
  start_over()
  Window.scroll("html", 0, 0)
}

pub fn accept_promotion(won: Occasion) {
  acceptances.record(won)
  news.close_promotion()
  start_over()
}

pub fn attend(occasion: Occasion, at_ms: F64) {
  if game.is_out or not can_attend(progress.collection, occasion) { return }
  news.note_evening_begins()
  clock.start(at_ms)
  game.begin_evening(occasion)
  Window.focus("stage")
  Window.scroll("html", 0, 0)
}

pub fn leave() {
  game.walk_out()
  news.announce_outcome()
}

// The player goes home once all of the finale has been closed.
pub fn close_finale() {
  news.move_finale_on()
  if news.finale is not none { return }
  game.return_to_practice()
  start_over()
}
