// The game's state, and the ways in which the player and the clock change it.
import tab
import ./advice { rest_of }
import ./attempt { Attempt, Move }
import ./cabinet
import ./career { Occasion, dream_of, occasions_won }
import ./evening { Evening }
import ./grip
import ./knot { Knot }
import ./options
import ./play { Play }
import ./progress
import ./sound

// A hidden tab gets no frames, so a longer gap than this is cut short.
const longest_frame_ms = 100.0

// An evening stays until the news of its end has been closed.
var play = Play.practice(Attempt(dream_of(progress.found)))

// The time up to which an evening's clock has been run. It's none after the tab has been hidden.
var clock_read_ms: F64? = none

// Whether the last knot to be tucked was new to the collection.
pub var was_discovery = false

// A knot that the player has asked to be led through. It stays until it's tied or put away.
var chosen_pattern: Knot? = none

pub live evening = @play.evening()
pub live is_out = @play is :out(_)
pub live outcome = @evening?.outcome()
pub live attempt = @play.attempt()
pub live occasion = @attempt.occasion
pub live tie = @attempt.tie
pub live ending = @attempt.ending()
pub live pattern = if @is_out { none } else { @chosen_pattern }
pub live planned = rest_of(@pattern, @tie) else []
pub live has_try_begun = @attempt.last_move is not none or grip.held is not none

pub fn press() { @play.press() }

pub fn release() -> Move? { @play.release() }

pub fn let_time_pass(seconds: F64, until_ms: F64) {
  // No time from before a press began counts toward its tuck.
  proved require if grip.held is some(held)
      and seconds > 0.0
      and until_ms.is_finite()
      and held.began_ms.is_finite() {
    seconds <= (until_ms - held.began_ms) / 1000.0
  }

  elapsed = read_clock(until_ms)
  if @play.advance(seconds, elapsed, options.pace) is some(move) { react_to(move) }
}

// The seconds that have passed in a visible tab since the last call, however slow the frames are.
fn read_clock(now_ms: F64) -> F64 {
  since = @clock_read_ms else now_ms
  until = max(since, now_ms)
  @clock_read_ms = if tab.visible { until } else { none }
  (until - since) / 1000.0
}

pub fn react_to(move: Move) {
  claim if move is :tucked(knot) { progress.record(knot) called }

  // A tuck uses up its press, so a release that never comes can't jam the game.
  grip.let_go()
  if move is :tucked(knot) {
    @was_discovery = progress.record(knot)
    if @evening is some(evening) { cabinet.record(evening) }
    cabinet.save_again()
    if @chosen_pattern == knot { drop_pattern() }
  }

  sound.play_move(move, @tie.wraps)
}

pub fn cancel_press() {
  grip.let_go()
  @play.cancel_press()
}

pub fn start_try() {
  grip.let_go()
  match edit @play {
    :practice(attempt) => attempt = Attempt(dream_of(progress.found), is_resting: true)
    :out(evening) => evening.start_try(roll())
  }
}

pub fn begin_evening(occasion: Occasion, at_ms: F64) {
  grip.let_go()
  @clock_read_ms = at_ms
  @play = :out(Evening(occasion, roll()))
}

fn roll() -> Size { Random.below(1_000_000_000) }

pub fn walk_out() {
  if edit @play is :out(evening) { evening.leave() }
}

pub fn return_to_practice() { @play = :practice(Attempt(dream_of(progress.found))) }

pub fn choose_pattern(knot: Knot) { @chosen_pattern = knot }

pub fn drop_pattern() {
  @chosen_pattern = none
  Window.focus("stage")
}

// Knots that are put back, or tied in another tab, can earn a longer tie before a try has begun.
task catch_up_with_wins {
  restart on occasions_won(progress.found.knots)

  if @is_out or @has_try_begun { return }
  @play = :practice(Attempt(dream_of(progress.found), is_resting: @attempt.is_resting()))
}

task stop_the_clock_while_hidden {
  restart on tab.visible

  @clock_read_ms = none
}

task keep_swinging {
  var last_frame = await Window.next_frame()
  loop {
    now = await Window.next_frame()
    let_time_pass(frame_seconds(last_frame, now, grip.held?.began_ms), now)
    last_frame = now
  }
}

// A press is only as old as the part of the frame that came after it.
fn frame_seconds(last_frame: F64, now: F64, pressed_at: F64?) -> F64 {
  since = max(last_frame, pressed_at else last_frame)
  (now - since).clamp(0.0, longest_frame_ms) / 1000.0
}
