// When the collection and the medals are saved.
import ./acceptances
import ./cabinet
import ./game
import ./knot { Knot }
import ./progress

// Returns whether the knot is a discovery.
pub fn after_tuck(knot: Knot) -> Bool {
  claim progress.record(knot) called

  // The count is saved ahead of the knot, or a promotion that the knot wins would pass for
  // accepted. It comes after the older knots, since it may have to be worked out from them.
  progress.save_again()
  acceptances.save_again()
  is_discovery = progress.record(knot)

  if game.evening is some(evening) { cabinet.record(evening) }
  cabinet.save_again()
  is_discovery
}
