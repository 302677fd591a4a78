// The collection, kept as safekeeping.stet describes. Unlike the medals, it has an order, which the
// save gives. So the page shows the save alone, and the other copies only add to the end of it.
import json
import storage
import ./career { fits_a_tie }
import ./collection { Collection }
import ./knot { Knot }
import ./safekeeping

pub const save_key = "collection"
const spare_key = "spare-collection"

live saved = storage.slot(save_key, Collection(), from_text: read_save)

live spare =
  storage.slot(spare_key, Collection(), from_text: read_save, area: :unsent, shows_notice: false)

live remembered = safekeeping.memory(@saved.found)

pub live collection = @saved.found else @remembered.value else Collection()
pub live in_spare = @spare.value
pub live is_unreadable = @saved.is_unreadable

// Returns whether the knot is a discovery.
pub fn record(knot: Knot) -> Bool {
  is_discovery = @saved.change(it => it.add(knot))
  @spare.set(@collection)
  is_discovery
}

// For knots that there was no room for, or that are only remembered.
pub fn save_again() {
  var known = copy @in_spare
  if @saved.found is none { known.add_all(@collection) }
  _ = mend_save(known)
  @saved.read_again()
}

// Returns whether the save had to be mended.
pub fn put_back_lost() -> Bool { mend_save(@in_spare) }

fn mend_save(known: Collection) -> Bool {
  stored = read_now()
  var newest = copy stored
  newest.add_all(known)
  safekeeping.mend(@saved, stored, newest)
}

fn read_now() -> Collection {
  text = Storage.get(:local, save_key) else return Collection()
  read_save(text) else Collection()
}

// Decoding checks the claims of Knot and Collection, which don't know how long the ties are.
fn read_save(text: Str) -> Collection? {
  decoded = try json.try_decode<Collection>(text)
  if decoded.knots.all(fits_a_tie) { decoded } else { none }
}
