// The town's records, and the entries that this browser keeps beside them.
import json
import storage
import ./rules/entry_file { read_lines }
import ./rules/homes { Home }
import ./rules/intake { Taken, take_lines }
import ./rules/ledger { Entry, Ledger, Spot }
import ./town/town

pub var records = town.make_homes()

live saved = storage.slot(
  "entries",
  Ledger(),
  from_text: text => read_saved(text, @records),
  area: :unsent,
  shows_notice: false,
)

pub live ledger = @saved.value
pub live is_unsaved = @saved.has_failed
pub live is_unreadable = @saved.is_unreadable

// What's saved may have been changed by hand, so it's held to the rules again.
fn read_saved(text: Str, homes: [Home]) -> Ledger? {
  found = try json.try_decode<Ledger>(text)
  if found.fits(homes) { found } else { none }
}

pub fn add(entry: Entry) {
  homes = @records
  @saved.change(it => it.add(homes, entry))
}

pub fn remove(spot: Spot) { @saved.change(it => it.remove(spot)) }

pub fn remove_all() { @saved.change(it => it = Ledger()) }

pub fn add_file(text: Str) -> Taken {
  homes = @records
  lines = read_lines(text, homes)
  @saved.change(it => take_lines(edit it, homes, lines))
}
