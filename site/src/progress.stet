// The collection, which the browser keeps between visits.
import json
import storage
import ./career { fits_a_tie }
import ./collection { Collection }
import ./knot { Knot }

live saved = storage.slot("collection", Collection(), from_text: read_save)

pub live found = @saved.value

// Decoding checks the claims of Knot and Collection, which don't know how long the ties are.
fn read_save(text: Str) -> Collection? {
  collection = try json.try_decode<Collection>(text)
  if collection.knots.all(fits_a_tie) { collection } else { none }
}

// Returns whether the knot is a discovery.
pub fn record(knot: Knot) -> Bool { @saved.change(it => it.add(knot)) }
