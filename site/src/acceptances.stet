// How many promotions have been accepted, which the browser keeps between visits.
import storage
import ./career { Occasion, occasions_won, promotion_due }
import ./progress

const save_key = "accepted-promotions"

live saved = storage.slot(save_key, 0, area: :unsent)
live other_tabs = storage.watch(save_key, on.outside_change: catch_up())

// A collection that was saved with no count is taken to have had all that it has won.
live count = @saved.found else occasions_won(progress.collection.knots)

pub live waiting_promotion = promotion_due(progress.collection, @count)

// Accepts this promotion, and any before it.
pub fn record(won: Occasion) {
  catch_up()
  @saved.set(max(@count, Int(won) + 1))
}

// For a count that there was no room for, or that has never been saved.
pub fn save_again() {
  catch_up()
  @saved.set(@count)
}

// The slot misses another tab's write if this tab was frozen, or if its own last save failed.
pub fn catch_up() {
  newest = Storage.get(:unsent, save_key)?.to_int() else return
  if @saved.found is none or newest > @saved.value { @saved.set(newest) }
}
