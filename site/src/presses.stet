// Turns a key or a pointer that goes down and comes up into a press of the game's one button. Each
// `at_ms` is an event's time, on the clock that frames use.
import ./clicks
import ./commands
import ./frames
import ./game
import ./grip { Grip, Input }
import ./keys
import ./moves

pub fn key_down(event: KeyEvent) {
  if not keys.is_for_the_tie(event) { return }
  event.prevent_default()
  if not event.repeat { press(:key(event.code), event.time_stamp) }
}

pub fn pointer_down(event: PointerEvent) {
  if event.button != 0 or clicks.on_stage == :stray { return }
  press(:pointer(event.id), event.time_stamp, is_second_half: clicks.on_stage == :second_half)
}

fn press(take input: Input, at_ms: F64, is_second_half: Bool = false) {
  if grip.held is not none and game.ending is none { return }
  moves_on = game.ending is not none and game.attempt.move_progress() == 1.0 and not is_second_half
  grip.take_hold(Grip { input, began_ms: at_ms, moves_on, is_second_half })
  game.press()
}

pub fn release(input: Input, at_ms: F64) {
  ended = grip.held else return
  if ended.input != input { return }
  grip.let_go()
  if ended.moves_on { return commands.go_on(at_ms) }

  // Frames that are few or late count less than the whole of a press.
  uncounted = (at_ms - ended.began_ms) / 1000.0 - game.attempt.press_seconds()
  if uncounted > 0.0 { frames.let_time_pass(uncounted, at_ms) }
  if ended.is_second_half { return game.cancel_press() }
  if game.release() is some(move) { moves.react_to(move) }
}

pub fn interrupt(input: Input) {
  if grip.held?.input == input { game.cancel_press() }
}

// A key that's let go in another window is never reported.
task let_go_on_leaving {
  loop {
    await Window.wait_for(["blur"])
    game.cancel_press()
  }
}
