// One try at a knot. This turns presses and passing time into wraps and tucks.
import ./career { Occasion, fits_a_tie }
import ./knot { Knot, Region, can_hold_tuck }
import ./swing
import ./tie { Tie }

pub const stirs_to_wake = 3
const long_press_seconds = 0.55

// After each move the swing rests for this long, while the move is acted out. A try may open with
// such a rest too.
const rest_seconds = 0.4

pub type Move = wrapped(Region) | repeated(Region) | too_short | slipped | tucked(Knot)
pub type Ending = tied(Knot) | out_of_cloth | woken

// A press that begins during a rest may become a tuck, but never wraps. That way a double click
// isn't punished as a repeat.
type Press { seconds: F64 = 0.0, may_wrap: Bool }

pub type Attempt {
  pub readonly occasion: Occasion,
  pub readonly tie: Tie,
  pub readonly stirs: Int = 0,
  pub readonly last_move: Move? = none,
  cycle: F64 = 0.0,
  rest_left: F64 = 0.0,
  held: Press? = none,
}
  claim @tie.length == @occasion.length
  // The knot that's awarded is the one that was wrapped.
  claim if @last_move is some(:tucked(knot)) { knot.wraps == @tie.wraps }
  // There's cloth for just the wraps that the occasion promises.
  claim @tie.wraps.size <= @occasion.most_wraps
  claim @tie.can_wrap() == (@tie.wraps.size < @occasion.most_wraps)
  // No knot that's won could get the player's save set aside as too long.
  claim if @last_move is some(:tucked(knot)) { fits_a_tie(knot) }
  // Nothing follows the third stir, so no knot is won from an owner who's awake.
  claim 0 <= @stirs <= 3
  claim if @last_move is some(:tucked(_)) { @stirs < 3 }

// `stirs` are those that are left over from earlier tries.
pub fn Attempt.new(occasion: Occasion, is_resting: Bool = false, stirs: Int = 0) -> Attempt {
  proved require 0 <= stirs < stirs_to_wake
  claim result.occasion == occasion and result.tie.wraps.is_empty() and result.stirs == stirs
  claim result.ending() is none and result.held is none
  claim result.rest_left == (if is_resting { 0.4 } else { 0.0 })

  rest_left = if is_resting { rest_seconds } else { 0.0 }
  Attempt { occasion, tie: Tie(occasion.length), stirs, rest_left }
}

pub fn Attempt.ending(self) -> Ending? {
  spec can_go_on = @tie.can_wrap() or can_hold_tuck(@tie.wraps)
  claim match result {
    some(:tied(knot)) => @last_move == :tucked(knot)
    some(:woken) => @stirs == 3
    some(:out_of_cloth) => @stirs < 3 and not can_go_on
    none => @stirs < 3 and can_go_on and @last_move is not some(:tucked(_))
  }

  if @last_move is some(:tucked(knot)) { return :tied(knot) }
  if @stirs >= stirs_to_wake { return :woken }
  if not @tie.can_wrap() and @tie.tuck() is none { return :out_of_cloth }
  none
}

pub fn Attempt.angle(self) -> F64 { swing.angle_at(@cycle) }

pub fn Attempt.speed(self) -> F64 { swing.speed_at(@cycle) }

pub fn Attempt.aim(self) -> Region {
  claim (result == :left) == (@angle() < -20.0)
  claim (result == :right) == (@angle() > 20.0)

  swing.region_at(@angle())
}

pub fn Attempt.press_seconds(self) -> F64 { @held?.seconds else 0.0 }

// How near the press is to being a long one, from 0 to 1.
pub fn Attempt.press_progress(self) -> F64 { @press_seconds() / long_press_seconds }

// If the ring closes within the next `seconds`, how many of them come after it has.
pub fn Attempt.seconds_past_ring(self, seconds: F64) -> F64 {
  press = @held else return 0.0
  max(0.0, press.seconds + seconds - long_press_seconds)
}

pub fn Attempt.is_resting(self) -> Bool { @rest_left > 0.0 }

// How much of the last move has been acted out, from 0 to 1.
pub fn Attempt.move_progress(self) -> F64 { 1.0 - @rest_left / rest_seconds }

// The swing stops for as long as a press lasts, so a wrap goes where the press began.
pub fn Attempt.press(edit self) {
  spec fresh = Press { seconds: 0.0, may_wrap: old @rest_left == 0.0 }
  claim identical(self, Attempt { ..old self, held: (old @held) else fresh })

  if @held is none { @held = Press { may_wrap: @rest_left == 0.0 } }
}

pub fn Attempt.cancel_press(edit self) {
  claim identical(self, Attempt { ..old self, held: none })

  @held = none
}

// A move uses up its press, and begins a rest.
spec fn Attempt.has_just_made(self, move: Move) -> Bool {
  @last_move == move and @held is none and @rest_left == 0.4
}

pub fn Attempt.release(edit self) -> Move? {
  claim never panics
  claim terminates

  spec aim = old @aim()
  spec has_room = old @tie.can_wrap()
  spec is_repeat = old @tie.wraps.last() == aim
  claim (result is not none) == (old @ending() is none and (old @held)?.may_wrap == true)
  claim match result {
    some(:wrapped(region)) => region == aim and has_room and not is_repeat
    some(:repeated(region)) => region == aim and has_room and is_repeat
    some(:too_short) => not has_room
    some(:slipped | :tucked(_)) => false
    none => identical(self, Attempt { ..old self, held: none })
  }

  claim if result is some(move) { @has_just_made(move) }
  claim @occasion == old @occasion and identical(@angle(), old @angle())
  claim @stirs == old @stirs + (if result is some(:repeated(_)) { 1 } else { 0 })
  claim if old @ending() is not none { result is none and @ending() is not none }
  claim if result is some(:wrapped(region)) {
    @tie.wraps == old @tie.wraps + [region]
  } else {
    identical(@tie, old @tie)
  }

  press = try @held.take()
  if not press.may_wrap or @ending() is not none { return none }
  region = @aim()
  move: Move = match @tie.wrap(region) {
    :wrapped => :wrapped(region)
    :same_region => :repeated(region)
    :too_short => :too_short
  }

  @record(move)
  move
}

// Lets time pass, and tries the tuck if that makes the press a long one. `pace` scales the swing's
// speed.
pub fn Attempt.advance(edit self, seconds: F64, pace: F64 = 1.0) -> Move? {
  claim never panics
  claim terminates

  spec is_long_press = old @held is some(press) and press.seconds + seconds >= 0.55
  claim (result is not none) == (old @ending() is none and is_long_press)
  claim match result {
    some(:tucked(_)) => can_hold_tuck(@tie.wraps)
    some(:slipped) => not can_hold_tuck(@tie.wraps)
    some(:wrapped(_) | :repeated(_) | :too_short) => false
    none => @last_move == old @last_move and @held?.may_wrap == (old @held)?.may_wrap
  }

  claim if result is some(move) { @has_just_made(move) }
  claim @stirs == old @stirs + (if result is some(:slipped) { 1 } else { 0 })
  claim if old @ending() is not none { result is none and @ending() is not none }
  claim if result is some(:tucked(knot)) { knot.wraps == @tie.wraps }
  claim identical(@tie, old @tie)

  // A rest runs down, and a press that goes on keeps count of its time.
  claim if result is none { identical(@rest_left, max(0.0, old @rest_left - seconds)) }
  claim if old @ending() is none and old @held is some(before) and @held is some(after) {
    identical(after.seconds, before.seconds + seconds)
  }

  // The end never moves away from where a press began, or during a rest.
  claim if old @held is not none or old @rest_left > 0.0 { identical(@angle(), old @angle()) }

  is_resting = @rest_left > 0.0
  @rest_left = max(0.0, @rest_left - seconds)
  if @ending() is not none { return none }

  if edit @held is some(press) {
    press.seconds += seconds
    if press.seconds >= long_press_seconds { return @try_tuck() }
  } else if not is_resting {
    @cycle = (@cycle + pace * seconds / swing.seconds_per_cycle(@occasion, @tie)).floor_mod(1.0)
  }

  none
}

fn Attempt.try_tuck(edit self) -> Move {
  proved require @stirs < stirs_to_wake

  @held = none
  move: Move = if @tie.tuck() is some(knot) { :tucked(knot) } else { :slipped }
  @record(move)
  move
}

fn Attempt.record(edit self, move: Move) {
  proved require @stirs < stirs_to_wake
  proved require if move is :tucked(knot) { knot.wraps == @tie.wraps }

  if move is :repeated(_) | :slipped { @stirs += 1 }
  @last_move = move
  @rest_left = rest_seconds
}

// A try that opened with a rest, after a press that began `gap` seconds in and was held for
// `length`.
spec fn after_early_press(occasion: Occasion, gap: F64, length: F64) -> Attempt {
  var attempt = Attempt(occasion, is_resting: true)
  _ = attempt.advance(gap)
  attempt.press()
  _ = attempt.advance(length)
  _ = attempt.release()
  attempt
}

pub proof fn a_double_click_spoils_no_try(occasion: Occasion, gap: F64, length: F64) {
  require 0.0 <= gap < 0.4 and 0.0 <= length < 0.55
  claim after_early_press(occasion, gap, length).tie.wraps.is_empty()
  claim after_early_press(occasion, gap, length).stirs == 0
}
