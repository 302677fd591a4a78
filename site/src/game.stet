// The game's state, and the ways in which the player and the clock change it.
import tab
import ./advice { rest_of }
import ./attempt { Attempt, Move }
import ./cabinet
import ./career { Occasion, can_attend, dream_of, occasions_won }
import ./evening { Evening }
import ./grip
import ./knot { Knot }
import ./options
import ./play { Play }
import ./progress
import ./sound

// A hidden tab gets no frames, so a longer gap than this is cut short.
const longest_frame_ms = 100.0

// A tap's click comes just after its release, and mustn't land on a dialog that the release opens.
const tap_delay = 150ms

// What's announced as an evening ends. The story follows if the evening brought the sixth gold.
pub type Finale = farewell | closing_story

// An evening stays until the news of its end has been closed.
var play = Play.practice(Attempt(dream_of(progress.found)))

pub var finale: Finale? = none

// Whether the closing story had been earned before this evening began.
var knew_the_story = false

// The time up to which an evening's clock has been run. It's none after the tab has been hidden.
var clock_read_ms: F64? = none

// Whether the last knot to be tucked was new to the collection.
pub var was_discovery = false

// The occasion whose promotion is being announced.
pub var promotion: Occasion? = none

// A knot that the player has asked to be led through. It stays until it's tied or put away.
var chosen_pattern: Knot? = none

pub live evening = @play.evening()
pub live is_out = @play is :out(_)
pub live outcome = @evening?.outcome()
pub live attempt = @play.attempt()
pub live occasion = @attempt.occasion
pub live tie = @attempt.tie
pub live ending = @attempt.ending()
pub live pattern = if @is_out { none } else { @chosen_pattern }
pub live planned = rest_of(@pattern, @tie) else []
live has_try_begun = @attempt.last_move is not none or grip.held is not none

pub fn press() { @play.press() }

pub fn release() -> Move? { @play.release() }

pub fn let_time_pass(seconds: F64, until_ms: F64) {
  // No time from before a press began counts toward its tuck.
  proved require if grip.held is some(held)
      and seconds > 0.0
      and until_ms.is_finite()
      and held.began_ms.is_finite() {
    seconds <= (until_ms - held.began_ms) / 1000.0
  }

  elapsed = read_clock(until_ms)
  if @play.advance(seconds, elapsed, options.pace) is some(move) { react_to(move) }
}

// The seconds that have passed in a visible tab since the last call, however slow the frames are.
fn read_clock(now_ms: F64) -> F64 {
  since = @clock_read_ms else now_ms
  until = max(since, now_ms)
  @clock_read_ms = if tab.visible { until } else { none }
  (until - since) / 1000.0
}

pub fn react_to(move: Move) {
  claim if move is :tucked(knot) { progress.record(knot) called }

  // A tuck uses up its press, so a release that never comes can't jam the game.
  grip.let_go()
  if move is :tucked(knot) {
    @was_discovery = progress.record(knot)
    if @evening is some(evening) { cabinet.record(evening) }
    cabinet.save_again()
    if @chosen_pattern == knot { drop_pattern() }
  }

  sound.play_move(move, @tie.wraps)
}

pub fn cancel_press() {
  grip.let_go()
  @play.cancel_press()
}

// The time since the last frame belongs to the try that's being left, and not to the next.
pub fn go_on(at_ms: F64) {
  let_time_pass(0.0, at_ms)
  start_over()
}

fn start_over() {
  grip.let_go()
  Window.focus("stage")
  match edit @play {
    :practice(attempt) => attempt = Attempt(dream_of(progress.found), is_resting: true)
    :out(evening) => evening.start_try(roll())
  }

  if @outcome is not none { announce_outcome() }
  if progress.waiting_promotion is not none { announce_promotion() }
}

fn roll() -> Size { Random.below(1_000_000_000) }

pub fn attend(occasion: Occasion, at_ms: F64) {
  if @is_out or not can_attend(progress.found, occasion) { return }
  grip.let_go()
  @clock_read_ms = at_ms
  @knew_the_story = cabinet.is_all_gold
  @play = :out(Evening(occasion, roll()))
  Window.focus("stage")
  Window.scroll("html", 0, 0)
}

pub fn leave() {
  if edit @play is :out(evening) { evening.leave() }
  announce_outcome()
}

action announce_outcome() {
  skip if running

  await sleep(tap_delay)
  if @outcome is none or @finale is not none { return }
  cancel_press()
  @finale = :farewell
  if @outcome is some(:earned(_)) { sound.play_fanfare() }
}

pub fn go_home() {
  if @finale == :farewell and cabinet.is_all_gold and not @knew_the_story {
    @finale = :closing_story
    return
  }

  @finale = none
  @play = :practice(Attempt(dream_of(progress.found)))
  start_over()
}

pub fn follow(knot: Knot) {
  @chosen_pattern = knot
  start_over()
  Window.scroll("html", 0, 0)
}

pub fn drop_pattern() {
  @chosen_pattern = none
  Window.focus("stage")
}

action announce_promotion() {
  skip if running

  await sleep(tap_delay)
  show_waiting_promotion()
  if @promotion is not none { sound.play_fanfare() }
}

fn show_waiting_promotion() {
  if @is_out { return }
  progress.catch_up_with_acceptances()
  @promotion = progress.waiting_promotion
  if @promotion is not none { cancel_press() }
}

pub fn accept_promotion(won: Occasion) {
  progress.accept(won)
  @promotion = none
  start_over()
}

// After a crash, the winning knot comes back a moment after the page has opened. There's no fanfare
// here, since a browser allows no sound before the first press.
task announce_on_opening {
  restart on progress.recoveries

  if not @has_try_begun { show_waiting_promotion() }
}

// Another tab may accept the promotion that's showing, or win a later one.
task keep_announcement_current {
  restart on progress.waiting_promotion

  if @promotion is not none { show_waiting_promotion() }
}

// Knots that are put back, or tied in another tab, can earn a longer tie before a try has begun.
task catch_up_with_wins {
  restart on occasions_won(progress.found.knots)

  if @is_out or @has_try_begun { return }
  @play = :practice(Attempt(dream_of(progress.found), is_resting: @attempt.is_resting()))
}

// A medal's news waits for a press, so that the last knot is seen first.
task announce_misfortune {
  restart on @outcome

  if @outcome is some(:woken | :out_of_time) { announce_outcome() }
}

task stop_the_clock_while_hidden {
  restart on tab.visible

  @clock_read_ms = none
}

task keep_swinging {
  var last_frame = await Window.next_frame()
  loop {
    now = await Window.next_frame()
    let_time_pass(frame_seconds(last_frame, now, grip.held?.began_ms), now)
    last_frame = now
  }
}

// A press is only as old as the part of the frame that came after it.
fn frame_seconds(last_frame: F64, now: F64, pressed_at: F64?) -> F64 {
  since = max(last_frame, pressed_at else last_frame)
  (now - since).clamp(0.0, longest_frame_ms) / 1000.0
}
