// An evening out: a run of tries against one clock, to please each guest in turn.
import ./attempt { Attempt, Move, stirs_to_wake }
import ./career { Occasion }
import ./collection { Collection }
import ./knot { Knot }
import ./medal { Medal, medal_for }
import ./request { Fault, Request, draw_request }

pub type Outcome = earned(Medal) | woken | out_of_time | walked_out

pub fn guest_count(occasion: Occasion) -> Int { 3 + Int(occasion) }

pub table seconds_allowed(occasion: Occasion) -> F64 {
  :interview     => 90.0
  :board_meeting => 120.0
  :wedding       => 180.0
  :opera         => 240.0
  :banquet       => 300.0
  :coronation    => 360.0
}

// `requests` has one for each guest who has come, and `worn` the knot that pleased each. A guest
// who has been pleased stays until the next try.
pub type Evening {
  pub readonly attempt: Attempt,
  pub readonly requests: List<Request>,
  pub readonly worn: Collection,
  pub readonly seconds_left: F64,
  has_walked_out: Bool = false,
}

pub fn Evening.new(occasion: Occasion, roll: Size) -> Evening {
  Evening {
    attempt: Attempt(occasion, is_resting: true),
    requests: [draw_request(occasion, [], roll)],
    worn: Collection(),
    seconds_left: seconds_allowed(occasion),
  }
}

pub fn Evening.occasion(self) -> Occasion { @attempt.occasion }

// Which guest has come, counting from 0.
pub fn Evening.guest(self) -> Int { @requests.size - 1 }

pub fn Evening.request(self) -> Request { @requests[@guest()] }

// What the guest finds wrong with the knot that's on show, if there is one.
pub fn Evening.verdict(self) -> List<Fault>? {
  some(:tucked(knot)) = @attempt.last_move else return none
  @request().faults_of(knot, @worn.knots[..@guest()])
}

pub fn Evening.outcome(self) -> Outcome? {
  if @worn.knots.size == guest_count(@occasion()) {
    return :earned(medal_for(@seconds_left, seconds_allowed(@occasion()), @attempt.stirs))
  }

  if @attempt.stirs >= stirs_to_wake { return :woken }
  if @seconds_left == 0.0 { return :out_of_time }
  if @has_walked_out { :walked_out } else { none }
}

pub fn Evening.press(edit self) { @attempt.press() }

pub fn Evening.cancel_press(edit self) { @attempt.cancel_press() }

pub fn Evening.release(edit self) -> Move? {
  if @outcome() is not none { @attempt.cancel_press() }
  @attempt.release()
}

// Lets `seconds` pass for the try and `elapsed` for the clock. They differ since the try doesn't
// count all of a slow frame. `pace` scales the speed of the swing and of the clock.
pub fn Evening.advance(edit self, seconds: F64, elapsed: F64, pace: F64 = 1.0) -> Move? {
  // Between tries, the last move is still acted out.
  if @attempt.ending() is not none { return @attempt.advance(seconds, pace: pace) }
  if @outcome() is not none { return none }

  // A tuck is judged by when its ring closed, which may be partway through a frame.
  left_at_ring = run_down(@seconds_left, pace * (elapsed - @attempt.seconds_past_ring(seconds)))
  if left_at_ring == 0.0 {
    @seconds_left = 0.0
    @attempt.cancel_press()
    return none
  }

  move = @attempt.advance(seconds, pace: pace)
  if move is some(:tucked(knot)) {
    @seconds_left = left_at_ring
    if @requests[@requests.size - 1].faults_of(knot, @worn.knots).is_empty() { _ = @worn.add(knot) }
  } else {
    @seconds_left = run_down(@seconds_left, pace * elapsed)
  }

  move
}

// The clock never runs backward, or past zero.
fn run_down(seconds_left: F64, spent: F64) -> F64 {
  if spent >= seconds_left { return 0.0 }
  if spent > 0.0 { seconds_left - spent } else { seconds_left }
}

// Unties the knot, and brings the next guest if this one has been pleased.
pub fn Evening.start_try(edit self, roll: Size) {
  if @outcome() is not none { return }
  occasion = @occasion()
  if @worn.knots.size == @requests.size {
    @requests.push(draw_request(occasion, @worn.knots, roll))
  }

  @attempt = Attempt(occasion, is_resting: true, stirs: @attempt.stirs)
}

pub fn Evening.leave(edit self) { @has_walked_out = true }
