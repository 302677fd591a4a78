// An evening out: a run of tries against one clock, to please each guest in turn.
import ./attempt { Attempt, Move, stirs_to_wake }
import ./career { Occasion, classic_for }
import ./catalog { Classic }
import ./knot { Knot }
import ./medal { Medal, medal_for }
import ./request { Fault, Request, draw_request, request_for }

pub type Outcome = earned(Medal) | woken | out_of_time | walked_out

pub fn guest_count(occasion: Occasion) -> Int { 3 + Int(occasion) }

pub table seconds_allowed(occasion: Occasion) -> F64 {
  :interview     => 90.0
  :board_meeting => 120.0
  :wedding       => 180.0
  :opera         => 240.0
  :banquet       => 300.0
  :coronation    => 360.0
}

// The request of the guest who comes once the knots in `worn` have pleased. The last guest asks for
// the classic, unless it has been worn and so couldn't please. No other request needs the classic.
fn next_request(occasion: Occasion, worn: [Knot], roll: Size) -> Request {
  spec reserved = classic_for(occasion).knot()
  claim result.can_be_met(worn) and result.wraps <= occasion.most_wraps
  claim if worn.size < guest_count(occasion) - 1 {
    any knot: Knot {
      result.is_met_by(knot) and not worn.has(knot) and knot != reserved
    }
  }

  classic = classic_for(occasion)
  if worn.size == guest_count(occasion) - 1 and not worn.has(classic.knot()) {
    return request_for(classic)
  }

  draw_request(occasion, worn + [classic.knot()], roll)
}

// `requests` has one for each guest who has come, and `worn` the knot that pleased each. A guest
// who has been pleased stays until the next try. `spelled_out` is the classic whose letters the
// host has given away.
pub type Evening {
  pub readonly attempt: Attempt,
  pub readonly requests: List<Request>,
  pub readonly worn: List<Knot>,
  pub readonly seconds_left: F64,
  pub readonly spelled_out: Classic? = none,
  has_walked_out: Bool = false,
}
  claim 1 <= @requests.size <= guest_count(@attempt.occasion)
  // Each guest before this one was pleased, by a different knot that met the whole request.
  claim @requests.size - 1 <= @worn.size <= @requests.size
  claim every i in 0..@worn.size { @requests[i].is_met_by(@worn[i]) }
  claim every later in 0..@worn.size {
    every earlier in 0..later { @worn[earlier] != @worn[later] }
  }
  // The host asks for the classic unless it has been worn, and every other request is a drawn one.
  claim every i, request in @requests {
    classic = classic_for(@attempt.occasion)
    if i == guest_count(@attempt.occasion) - 1 and not @worn[..i].has(classic.knot()) {
      request == request_for(classic)
    } else {
      request.suits(@attempt.occasion)
    }
  }
  // Only the last guest asks for a knot by name, and is then pleased by no other.
  claim every i, request in @requests {
    every wish in request.wishes {
      if wish is :classic(classic) {
        i == 2 + Int(@attempt.occasion)
          and (i >= @worn.size or @worn[i].wraps == classic.knot().wraps)
      }
    }
  }
  // No letters are shown but those of the classic that the host is asking for.
  claim if @spelled_out is some(classic) {
    @requests.size == guest_count(@attempt.occasion)
      and @requests[@requests.size - 1].wishes == [:classic(classic)]
  }
  // Every request fits the tie.
  claim every request in @requests { request.wraps <= @attempt.occasion.most_wraps }
  // A guest who's waiting can be pleased.
  claim if @worn.size < @requests.size { @requests[@requests.size - 1].can_be_met(@worn) }
  // A guest who's pleased has the knot that did it on show.
  claim if @worn.size == @requests.size { @attempt.last_move == :tucked(@worn[@requests.size - 1]) }
  // A guest who's still waiting has refused the knot that's on show, with reason.
  claim if @worn.size < @requests.size and @attempt.last_move is some(:tucked(knot)) {
    @worn.has(knot) or not @requests[@requests.size - 1].is_met_by(knot)
  }
  // No knot is tucked once the clock has run out.
  claim 0.0 <= @seconds_left <= seconds_allowed(@attempt.occasion)
  claim if @attempt.last_move is some(:tucked(_)) { @seconds_left > 0.0 }
  // No tie is changed, and no time or stir is given back.
  claim every method {
    @attempt.occasion == old @attempt.occasion
      and @seconds_left <= old @seconds_left
      and @attempt.stirs >= old @attempt.stirs
  }

pub fn Evening.new(occasion: Occasion, roll: Size) -> Evening {
  claim result.attempt.occasion == occasion and result.attempt.stirs == 0
  claim result.attempt.tie.wraps.is_empty() and result.worn.is_empty()
  claim result.seconds_left == seconds_allowed(occasion) and result.outcome() is none
  claim result.spelled_out is none

  Evening {
    attempt: Attempt(occasion, is_resting: true),
    requests: [next_request(occasion, [], roll)],
    worn: [],
    seconds_left: seconds_allowed(occasion),
  }
}

pub fn Evening.occasion(self) -> Occasion { @attempt.occasion }

// Which guest has come, counting from 0.
pub fn Evening.guest(self) -> Int { @requests.size - 1 }

pub fn Evening.is_host(self) -> Bool { @guest() == guest_count(@occasion()) - 1 }

pub fn Evening.request(self) -> Request { @requests[@guest()] }

// What the guest finds wrong with the knot that's on show, if there is one.
pub fn Evening.verdict(self) -> List<Fault>? {
  claim (result is not none) == (@attempt.last_move is some(:tucked(_)))
  claim if result is some(faults) { faults.is_empty() == (@worn.size == @requests.size) }

  some(:tucked(knot)) = @attempt.last_move else return none
  @request().faults_of(knot, @worn[..@guest()])
}

pub fn Evening.outcome(self) -> Outcome? {
  spec guests = 3 + Int(@attempt.occasion)
  spec is_all_pleased = @worn.size == guests
  claim match result {
    some(:earned(medal)) => is_all_pleased
      and medal == medal_for(@seconds_left, seconds_allowed(@attempt.occasion), @attempt.stirs)
    some(:woken) => not is_all_pleased and @attempt.stirs == 3
    some(:out_of_time) => not is_all_pleased and @seconds_left == 0.0
    some(:walked_out) => not is_all_pleased and @has_walked_out
    none =>
      not is_all_pleased and @attempt.stirs < 3 and @seconds_left > 0.0 and not @has_walked_out
  }

  // No medal goes to a player who has skipped a guest, run out of time or woken the owner.
  claim if result is some(:earned(_)) {
    @seconds_left > 0.0
      and @attempt.stirs < 3
      and @requests.size == guests
      and every i in 0..guests { @requests[i].is_met_by(@worn[i]) }
  }

  if @worn.size == guest_count(@occasion()) {
    return :earned(medal_for(@seconds_left, seconds_allowed(@occasion()), @attempt.stirs))
  }

  if @attempt.stirs >= stirs_to_wake { return :woken }
  if @seconds_left == 0.0 { return :out_of_time }
  if @has_walked_out { :walked_out } else { none }
}

pub fn Evening.press(edit self) {
  claim identical(self, Evening { ..old self, attempt: @attempt })

  @attempt.press()
}

pub fn Evening.cancel_press(edit self) {
  claim identical(self, Evening { ..old self, attempt: @attempt })

  @attempt.cancel_press()
}

pub fn Evening.release(edit self) -> Move? {
  claim @requests == old @requests and @worn == old @worn and @seconds_left == old @seconds_left
  claim @spelled_out == old @spelled_out
  claim if old @outcome() is not none { result is none and @outcome() == old @outcome() }

  if @outcome() is not none { @attempt.cancel_press() }
  @attempt.release()
}

// Lets `seconds` pass for the try and `elapsed` for the clock. They differ since the try doesn't
// count all of a slow frame. `pace` scales the speed of the swing and of the clock.
pub fn Evening.advance(edit self, seconds: F64, elapsed: F64, pace: F64 = 1.0) -> Move? {
  claim @requests == old @requests
  claim if old @outcome() is not none { result is none and @outcome() == old @outcome() }
  claim if old @attempt.ending() is not none { @seconds_left == old @seconds_left }

  // The guest is pleased by just a tucked knot that meets the request and hasn't been worn.
  claim if result is some(:tucked(knot))
      and @requests[@requests.size - 1].is_met_by(knot)
      and not old @worn.has(knot) {
    @worn == old @worn + [knot]
  } else {
    @worn == old @worn
  }

  // The classic is spelled out just when another knot is offered for it.
  claim if result is some(:tucked(knot))
      and @requests[@requests.size - 1].wishes is [:classic(classic)]
      and knot != classic.knot() {
    @spelled_out == classic
  } else {
    @spelled_out == old @spelled_out
  }

  claim if result is some(:tucked(_)) {
    @seconds_left > 0.0 and @attempt.stirs == old @attempt.stirs
  }

  // Between tries, the last move is still acted out.
  if @attempt.ending() is not none { return @attempt.advance(seconds, pace: pace) }
  if @outcome() is not none { return none }

  // A tuck is judged by when its ring closed, which may be partway through a frame.
  left_at_ring = run_down(@seconds_left, pace * (elapsed - @attempt.seconds_past_ring(seconds)))
  if left_at_ring == 0.0 {
    @seconds_left = 0.0
    @attempt.cancel_press()
    return none
  }

  move = @attempt.advance(seconds, pace: pace)
  if move is some(:tucked(knot)) {
    @seconds_left = left_at_ring
    if @requests[@requests.size - 1].faults_of(knot, @worn).is_empty() {
      @worn.push(knot)
    } else {
      @spelled_out = @requests[@requests.size - 1].classic()
    }
  } else {
    @seconds_left = run_down(@seconds_left, pace * elapsed)
  }

  move
}

// The clock never runs backward, or past zero.
fn run_down(seconds_left: F64, spent: F64) -> F64 {
  claim if 0.0 <= seconds_left <= 360.0 { 0.0 <= result <= seconds_left }

  if spent >= seconds_left { return 0.0 }
  if spent > 0.0 { seconds_left - spent } else { seconds_left }
}

// Unties the knot, and brings the next guest if this one has been pleased.
pub fn Evening.start_try(edit self, roll: Size) {
  claim if old @outcome() is not none { identical(self, old self) }
  claim @worn == old @worn and @seconds_left == old @seconds_left
  claim @attempt.stirs == old @attempt.stirs and @spelled_out == old @spelled_out
  claim if old @outcome() is none {
    @attempt.tie.wraps.is_empty() and @requests.size == @worn.size + 1
  }

  claim @requests[..old @requests.size] == old @requests

  if @outcome() is not none { return }
  occasion = @occasion()
  if @worn.size == @requests.size { @requests.push(next_request(occasion, @worn, roll)) }

  @attempt = Attempt(occasion, is_resting: true, stirs: @attempt.stirs)
}

pub fn Evening.leave(edit self) {
  claim @outcome() == ((old @outcome()) else :walked_out)
  claim identical(self, Evening { ..old self, has_walked_out: true })

  @has_walked_out = true
}
