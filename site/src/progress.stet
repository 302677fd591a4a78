// The collection, which the browser keeps between visits.
import storage
import ./collection { Collection }
import ./knot { Knot }

live saved = storage.slot("collection", Collection())

pub live found = @saved.value

// Returns whether the knot is a discovery.
pub fn record(knot: Knot) -> Bool { @saved.change(it => it.add(knot)) }
