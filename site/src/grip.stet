// The key or the finger that's down. Any other is ignored until it's let go.

// A key goes by its code, since its name can change while it's down, as Space's does with Option.
pub type Input = key(code: Text) | pointer(id: Int)

// A press that began after the try had ended moves on to the next, and the one that ended it
// doesn't. clicks.stet says what a second half is.
pub data Grip { input: Input, began_ms: F64, moves_on: Bool, is_second_half: Bool }

pub var held: Grip? = none

pub fn take_hold(take grip: Grip) { @held = grip }

pub fn let_go() { @held = none }
