// The medals, which the browser keeps between visits as it does the collection: in a save, and in a
// spare that outlasts a crash.
import json
import page { StorageArea }
import storage
import ./evening { Evening }
import ./medal { Medals }
import ./progress
import ./site_data

const save_key = "medals"
const spare_key = "spare-medals"

live saved = storage.slot(save_key, Medals())
live spare = storage.slot(spare_key, Medals(), area: :unsent, shows_notice: false)
live other_tabs = storage.watch(save_key, on.outside_change: put_back_lost_medals())

live stored = @saved.value.joined_with(@spare.value)

// The medals that go with the collection that's remembered after a clearing.
var remembered = Medals()

pub live medals = @stored.joined_with(@remembered)
pub live is_all_gold = @medals.is_all_gold()
pub live is_unreadable = @saved.is_unreadable

// Keeps the evening's medal, if it has earned one.
pub fn record(evening: Evening) {
  claim before save(newest) {
    evening.outcome() is some(:earned(medal)) and newest.has_at_least(evening.occasion(), medal)
  }

  some(:earned(medal)) = evening.outcome() else return
  var newest = with_newest(@medals)
  newest.add(evening.occasion(), medal)
  save(newest)
}

// For medals that there was no room for, or that are only remembered.
pub fn save_again() { save(with_newest(@medals)) }

fn save(newest: Medals) {
  proved require newest.keeps(@medals)

  if read_now(:local, save_key) != newest { @saved.set(newest) }
  if read_now(:unsent, spare_key) != newest { @spare.set(newest) }
}

fn read_now(area: StorageArea, key: Str) -> Medals {
  text = Storage.get(area, key) else return Medals()
  json.try_decode<Medals>(text) else Medals()
}

// A slot misses another tab's write if this tab was frozen, or if its own last save failed.
fn with_newest(known: Medals) -> Medals {
  known.joined_with(read_now(:local, save_key)).joined_with(read_now(:unsent, spare_key))
}

// This leaves the spare alone, since after a crash a newer one may be on its way back.
fn put_back_lost_medals() {
  if site_data.is_cleared() { return }
  newest = with_newest(@stored)
  if read_now(:local, save_key) != newest or @saved.has_failed { @saved.set(newest) }
}

task follow_the_spare {
  restart on @spare.value

  put_back_lost_medals()
}

// A new game in another tab changes the collection before it has any medals.
task remember {
  restart on @stored, progress.found

  if not site_data.is_cleared() { @remembered = @stored }
}
