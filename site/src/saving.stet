// When the collection and the medals are saved: after a tuck, and when a save may have lost some.
import ./acceptances
import ./cabinet
import ./game
import ./knot { Knot }
import ./news
import ./progress
import ./safekeeping

live lost_knots =
  safekeeping.loss_watch(progress.save_key, progress.in_spare, on.possible_loss: put_back_knots())

live lost_medals = safekeeping.loss_watch(
  cabinet.save_key,
  cabinet.in_spare,
  on.possible_loss: cabinet.put_back_lost(),
)

// A knot that comes back after a crash may be the one that won a promotion.
fn put_back_knots() {
  if progress.put_back_lost() { news.show_promotion_if_idle() }
}

// Returns whether the knot is a discovery.
pub fn after_tuck(knot: Knot) -> Bool {
  claim progress.record(knot) called

  // The count is saved ahead of the knot, or a promotion that the knot wins would pass for
  // accepted. It comes after the older knots, since it may have to be worked out from them.
  progress.save_again()
  acceptances.save_again()
  is_discovery = progress.record(knot)

  if game.evening is some(evening) { cabinet.record(evening) }
  cabinet.save_again()
  is_discovery
}
