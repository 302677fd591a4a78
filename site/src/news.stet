// Which announcement is showing, and when each comes: a promotion, the end of an evening, and the
// closing story.
import ./acceptances
import ./cabinet
import ./career { Occasion }
import ./game
import ./progress
import ./sound

// A tap's click comes just after its release, and mustn't land on a dialog that the release opens.
const tap_delay = 150ms

// The occasion whose promotion is being announced.
pub var promotion: Occasion? = none

// What's announced as an evening ends. The story follows if the evening brought the sixth gold.
pub type Finale = farewell | closing_story
pub var finale: Finale? = none

// Whether the closing story had been earned before this evening began.
var knew_the_story = false

// Most news waits until the player goes on, so that the last knot is seen first.
pub fn announce_what_waits() {
  if game.outcome is not none { announce_outcome() }
  if acceptances.waiting_promotion is not none { announce_promotion() }
}

action announce_promotion() {
  skip if running

  await sleep(tap_delay)
  show_waiting_promotion()
  if @promotion is not none { sound.play_fanfare() }
}

fn show_waiting_promotion() {
  if game.is_out { return }
  acceptances.catch_up()
  @promotion = acceptances.waiting_promotion
  if @promotion is not none { game.cancel_press() }
}

pub fn close_promotion() { @promotion = none }

// This is for a page that has just opened. There's no fanfare, since a browser allows no sound
// before the first press.
pub fn show_promotion_if_idle() {
  if not game.has_try_begun { show_waiting_promotion() }
}

task announce_on_opening { show_promotion_if_idle() }

// Another tab may accept the promotion that's showing, or win a later one.
task keep_promotion_current {
  restart on acceptances.waiting_promotion

  if @promotion is not none { show_waiting_promotion() }
}

pub fn note_evening_begins() { @knew_the_story = cabinet.is_all_gold }

pub action announce_outcome() {
  skip if running

  await sleep(tap_delay)
  if game.outcome is none or @finale is not none { return }
  game.cancel_press()
  @finale = :farewell
  if game.outcome is some(:earned(_)) { sound.play_fanfare() }
}

// These ends leave no knot to be seen, so their news doesn't wait.
task announce_misfortune {
  restart on game.outcome

  if game.outcome is some(:woken | :out_of_time) { announce_outcome() }
}

// Closes the part of the finale that's showing, and shows the next if there is one.
pub fn move_finale_on() {
  is_story_due = @finale == :farewell and cabinet.is_all_gold and not @knew_the_story
  @finale = if is_story_due { :closing_story } else { none }
}
