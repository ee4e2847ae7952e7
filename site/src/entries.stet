// The town's records, and the entries that this browser keeps beside them.
import json
import storage
import ./rules/entry_file { read_lines }
import ./rules/homes { Home }
import ./rules/intake { Taken, take_lines }
import ./rules/ledger { Entry, Ledger, Spot }
import ./town/town

const saved_key = "entries"

// A change was refused, since it would have replaced saved entries that can't be read.
pub data Unreadable {}

pub var records = town.make_homes()

live saved = storage.slot(
  saved_key,
  Ledger(),
  from_text: text => read_saved(text, @records),
  area: :unsent,
  shows_notice: false,
)

// While it has a change that's unsaved, the slot no longer follows what's saved. This does.
var is_unreadable_behind_slot = false

pub live ledger = @saved.value
pub live is_unsaved = @saved.has_failed
pub live is_unreadable = if @is_unsaved { @is_unreadable_behind_slot } else { @saved.is_unreadable }

// What's saved may have been changed by hand, so it's held to the rules again.
fn read_saved(text: Str, homes: [Home]) -> Ledger? {
  found = try json.try_decode<Ledger>(text)
  if found.fits(homes) { found } else { none }
}

// This looks afresh, since the tab may not have heard of another's write.
pub fn can_read_saved() -> Bool {
  @saved.read_again()
  @is_unreadable_behind_slot = @is_unsaved
    and Storage.get(:unsent, saved_key) is some(text)
    and read_saved(text, @records) is none
  not @is_unreadable
}

// The slot would make a change to an empty ledger, and save that over what it couldn't read.
fn change<R: Owned, E>(make_change: pure fn(edit Ledger) -> R fails E) -> R fails E | Unreadable {
  if not can_read_saved() { fail Unreadable {} }
  @saved.change(make_change)
}

pub fn add(entry: Entry) {
  homes = @records
  change(it => it.add(homes, entry))
}

// If this is refused, the page's warning says why.
pub fn remove(spot: Spot) {
  change(it => it.remove(spot)) catch Unreadable(_) {}
}

pub fn remove_all() {
  // The slot would keep a copy of text that it can't read.
  if @is_unreadable { _ = Storage.set(:unsent, saved_key, none) }
  @saved.set(Ledger())
  _ = can_read_saved()
}

pub fn add_file(text: Str) -> Taken {
  homes = @records
  lines = read_lines(text, homes)
  change(it => take_lines(edit it, homes, lines))
}
