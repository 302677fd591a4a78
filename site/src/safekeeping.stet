// What the collection (progress.stet) and the medals (cabinet.stet) share. Each has three copies:
//
// - The save, in local storage. A killed browser can undo a minute of it, and another tab can
//   write over it.
// - The spare, in the area :unsent, which outlasts a crash. It makes good what the save loses.
// - The page's memory, which outlasts a clearing of the site's data. Only a tuck saves that again,
//   so a reload starts afresh, and a player who plays on loses nothing.
//
// The two files have the same parts under the same names, and each begins with how it differs. They
// declare their own slots, since `stet accept` only records a key that's a constant there.
import json { Json }
import storage
import ./site_data

// Follows `current`, except while the site's data is cleared.
pub helper memory<T: Copy + Owned + Equal>(current: T) {
  pub var value: T = current

  pub fn refresh() {
    if not site_data.is_cleared() { @value = current }
  }

  task remember {
    restart on current

    refresh()
  }
}

// Says when a save may lack something that its spare has. A clearing isn't a loss.
pub helper loss_watch<T: Copy + Owned + Equal>(save_key: Str, spare: T, on.possible_loss) {
  live other_tabs = storage.watch(save_key, on.outside_change: report())

  fn report() {
    if not site_data.is_cleared() { on.possible_loss() }
  }

  // After a crash, the spare comes back a moment after the page has opened.
  task follow_the_spare {
    restart on spare

    report()
  }
}

// Brings a save that now holds `stored` up to `newest`, and returns whether it had to. After a
// failed save, a slot neither takes another tab's value nor lets `change` replace it. So the caller
// reads `stored` from the storage itself, and this uses `set`.
pub fn mend<T: Json + Copy + Owned + Equal>(saved: storage.slot<T>, stored: T, newest: T) -> Bool {
  if stored == newest and not saved.has_failed { return false }
  saved.set(newest)
  true
}
