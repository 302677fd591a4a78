// The collection, which the browser keeps between visits.
import json
import storage
import ./career { fits_a_tie }
import ./collection { Collection }
import ./knot { Knot }
import ./site_data

const save_key = "collection"

live saved = storage.slot(save_key, Collection(), from_text: read_save)
live other_tabs = storage.watch(save_key, on.outside_change: put_back_lost_knots())

// The collection as it was after the last tuck, in case the save comes to lack some of it. A killed
// browser can undo a minute of saves, but not in this area.
live spare = storage.slot(
  "spare-collection",
  Collection(),
  from_text: read_save,
  area: :unsent,
  shows_notice: false,
)

// The saved collection, or the last there was if the site's data has been cleared. Only a tuck
// saves that again, since a player who plays on may have lost it by accident.
var remembered = Collection()

pub live found = @saved.found else @remembered
pub live is_unreadable = @saved.is_unreadable

// How many times this page has put lost knots back.
pub var recoveries = 0

// Decoding checks the claims of Knot and Collection, which don't know how long the ties are.
fn read_save(text: Str) -> Collection? {
  collection = try json.try_decode<Collection>(text)
  if collection.knots.all(fits_a_tie) { collection } else { none }
}

fn read_save_now() -> Collection? { read_save(try Storage.get(:local, save_key)) }

// Returns whether the knot is a discovery.
pub fn record(knot: Knot) -> Bool {
  is_discovery = @saved.change(it => it.add(knot))
  @spare.set(@found)
  is_discovery
}

// For knots that there was no room for, or that are only remembered.
pub fn save_again() {
  var known = copy @spare.value
  if @saved.found is none { known.add_all(@remembered) }
  put_back(known)
  @saved.read_again()
}

fn put_back_lost_knots() {
  if not site_data.is_cleared() { put_back(@spare.value) }
}

// After a failed save, the slot neither takes another tab's value nor lets `change` replace it. So
// this reads the text for itself, and uses `set`.
fn put_back(known: Collection) {
  var newest = read_save_now() else Collection()
  if newest.has_all(known) and not @saved.has_failed { return }
  newest.add_all(known)
  @saved.set(newest)
  @recoveries += 1
}

// After a crash, the spare comes back a moment after the page has opened.
task follow_the_spare {
  restart on @spare.value

  put_back_lost_knots()
}

task remember {
  restart on @saved.found

  if not site_data.is_cleared() { @remembered = @saved.value }
}
