// Lets time pass for the game, a frame at a time.
import ./clock
import ./game
import ./grip
import ./moves

// A hidden tab gets no frames, so a longer gap than this is cut short.
const longest_frame_ms = 100.0

task keep_swinging {
  var last_frame = await Window.next_frame()
  loop {
    now = await Window.next_frame()
    let_time_pass(frame_seconds(last_frame, now, grip.held?.began_ms), now)
    last_frame = now
  }
}

// A press is only as old as the part of the frame that came after it.
fn frame_seconds(last_frame: F64, now: F64, pressed_at: F64?) -> F64 {
  since = max(last_frame, pressed_at else last_frame)
  (now - since).clamp(0.0, longest_frame_ms) / 1000.0
}

pub fn let_time_pass(seconds: F64, until_ms: F64) {
  // No time from before a press began counts toward its tuck.
  proved require if grip.held is some(held)
      and seconds > 0.0
      and until_ms.is_finite()
      and held.began_ms.is_finite() {
    seconds <= (until_ms - held.began_ms) / 1000.0
  }

  elapsed = clock.take_elapsed(until_ms)
  if game.advance(seconds, elapsed) is some(move) { moves.react_to(move) }
}
