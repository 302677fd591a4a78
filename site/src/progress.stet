// The collection, which the browser keeps between visits.
import json
import storage
import ./career { fits_a_tie }
import ./collection { Collection }
import ./knot { Knot }

const save_key = "collection"

live saved = storage.slot(save_key, Collection(), from_text: read_save)
live other_tabs = storage.watch(save_key, on.outside_change: put_back_lost_knots())

// The collection as it was after the last tuck, in case the save comes to lack some of it. A killed
// browser can undo a minute of saves, but not in this area.
live spare = storage.slot(
  "spare-collection",
  Collection(),
  from_text: read_save,
  area: :unsent,
  shows_notice: false,
)

pub live found = @saved.value
pub live is_unreadable = @saved.is_unreadable

// Decoding checks the claims of Knot and Collection, which don't know how long the ties are.
fn read_save(text: Str) -> Collection? {
  collection = try json.try_decode<Collection>(text)
  if collection.knots.all(fits_a_tie) { collection } else { none }
}

fn read_save_now() -> Collection? { read_save(try Storage.get(:local, save_key)) }

// Returns whether the knot is a discovery.
pub fn record(knot: Knot) -> Bool {
  put_back_lost_knots()
  is_discovery = @saved.change(it => it.add(knot))
  @spare.set(@found)
  is_discovery
}

// After a failed save, the slot neither takes another tab's value nor lets `change` replace it. So
// this reads the text for itself, and uses `set`.
fn put_back_lost_knots() {
  var newest = read_save_now() else Collection()
  if newest.has_all(@spare.value) and not @saved.has_failed { return }
  newest.add_all(@spare.value)
  @saved.set(newest)
}

// After a crash, the spare comes back a moment after the page has opened.
task follow_the_spare {
  restart on @spare.value

  put_back_lost_knots()
}
