// The try that's under way, in practice or on an evening out. presses.stet, frames.stet and
// commands.stet decide when it changes.
import ./attempt { Attempt, Move }
import ./career { Occasion, dream_of, occasions_won }
import ./evening { Evening }
import ./grip
import ./options
import ./play { Play }
import ./progress

// An evening stays until the news of its end has been closed.
var play = Play.practice(Attempt(dream_of(progress.collection)))

pub live evening = @play.evening()
pub live is_out = @play is :out(_)
pub live outcome = @evening?.outcome()
pub live attempt = @play.attempt()
pub live occasion = @attempt.occasion
pub live tie = @attempt.tie
pub live ending = @attempt.ending()
pub live has_try_begun = @attempt.last_move is not none or grip.held is not none

pub fn press() { @play.press() }

pub fn release() -> Move? {
  // Only time that passes can make a tuck, which app.stet's claims on saving rely on.
  claim result is not some(:tucked(_))

  @play.release()
}

pub fn advance(seconds: F64, elapsed: F64) -> Move? {
  @play.advance(seconds, elapsed, options.pace)
}

pub fn cancel_press() {
  grip.let_go()
  @play.cancel_press()
}

pub fn start_try() {
  grip.let_go()
  match edit @play {
    :practice(attempt) => attempt = Attempt(dream_of(progress.collection), is_resting: true)
    :out(evening) => evening.start_try(roll())
  }
}

pub fn begin_evening(occasion: Occasion) {
  grip.let_go()
  @play = :out(Evening(occasion, roll()))
}

fn roll() -> Size { Random.below(1_000_000_000) }

pub fn walk_out() {
  if edit @play is :out(evening) { evening.leave() }
}

pub fn return_to_practice() { @play = :practice(Attempt(dream_of(progress.collection))) }

// Knots that are put back, or tied in another tab, can earn a longer tie before a try has begun.
task catch_up_with_wins {
  restart on occasions_won(progress.collection.knots)

  if @is_out or @has_try_begun { return }
  @play = :practice(Attempt(dream_of(progress.collection), is_resting: @attempt.is_resting()))
}
