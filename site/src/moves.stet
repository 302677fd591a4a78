// What follows from a move, beyond the try that it was made in.
import ./attempt { Move }
import ./game
import ./grip
import ./guide
import ./progress
import ./saving
import ./sound

// Whether the last knot to be tucked was new to the collection.
pub var was_discovery = false

pub fn react_to(move: Move) {
  claim if move is :tucked(knot) { progress.record(knot) called }

  // A tuck uses up its press, so a release that never comes can't jam the game.
  grip.let_go()
  if move is :tucked(knot) {
    @was_discovery = saving.after_tuck(knot)
    guide.note_tied(knot)
  }

  sound.play_move(move, game.tie.wraps)
}
