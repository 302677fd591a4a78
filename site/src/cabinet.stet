// The medals, kept as safekeeping.stet describes. Unlike the collection, they have no order, so the
// page shows the best of all three copies. And since most tucks earn no medal, a copy is written
// only if it lacks one, which leaves a damaged save alone until there's a medal to put in it.
import json
import page { StorageArea }
import storage
import ./evening { Evening }
import ./medal { Medals }
import ./progress
import ./safekeeping

pub const save_key = "medals"
const spare_key = "spare-medals"

live saved = storage.slot(save_key, Medals())
live spare = storage.slot(spare_key, Medals(), area: :unsent, shows_notice: false)
live in_either = @saved.value.joined_with(@spare.value)
live remembered = safekeeping.memory(@in_either)

pub live medals = @in_either.joined_with(@remembered.value)
pub live in_spare = @spare.value
pub live is_unreadable = @saved.is_unreadable
pub live is_all_gold = @medals.is_all_gold()

// Keeps the evening's medal, if it has earned one.
pub fn record(evening: Evening) {
  claim before save(newest) {
    evening.outcome() is some(:earned(medal)) and newest.has_at_least(evening.occasion(), medal)
  }

  some(:earned(medal)) = evening.outcome() else return
  var newest = with_newest(@medals)
  newest.add(evening.occasion(), medal)
  save(newest)
}

// For medals that there was no room for, or that are only remembered.
pub fn save_again() { save(with_newest(@medals)) }

// This leaves the spare alone, since after a crash a newer one may be on its way back.
pub fn put_back_lost() {
  _ = safekeeping.mend(@saved, read_now(:local, save_key), with_newest(@in_either))
}

fn save(newest: Medals) {
  proved require newest.keeps(@medals)

  if read_now(:local, save_key) != newest { @saved.set(newest) }
  if read_now(:unsent, spare_key) != newest { @spare.set(newest) }
}

// A slot misses another tab's write if this tab was frozen, or if its own last save failed.
fn with_newest(known: Medals) -> Medals {
  known.joined_with(read_now(:local, save_key)).joined_with(read_now(:unsent, spare_key))
}

fn read_now(area: StorageArea, key: Str) -> Medals {
  text = Storage.get(area, key) else return Medals()
  json.try_decode<Medals>(text) else Medals()
}

// After a clearing, a new game in another tab changes the collection before it has any medals.
task forget_the_old_game {
  restart on progress.collection

  @remembered.refresh()
}
