// The guide, which leads the player through a knot. It stays until that's tied or it's stopped, but
// keeps out of sight during an evening.
import ./advice { rest_of }
import ./game
import ./knot { Knot }

var chosen: Knot? = none

pub live goal = if game.is_out { none } else { @chosen }

// The wraps that are still to come, unless the tie has strayed.
pub live planned = rest_of(@goal, game.tie) else []

pub fn start(knot: Knot) { @chosen = knot }

pub fn stop() {
  @chosen = none
  Window.focus("stage")
}

pub fn note_tied(knot: Knot) {
  if @chosen == knot { stop() }
}
