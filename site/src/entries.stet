// The town's records, and the entries that this browser keeps beside them.
import json
import storage
import ./rules/entry_file { read_lines }
import ./rules/homes { Home }
import ./rules/intake { Taken, take_lines }
import ./rules/ledger { Entry, Ledger, Refusal, Spot }
import ./rules/typed_price { BadPrice, read_price }
import ./town/town

const saved_key = "entries"

// Why a change was refused. It's `unreadable` if it would have replaced saved entries that can't be
// read. A file whose lines are at fault fails with a RefusedFile instead.
pub type Problem = unreadable | not_text | bad_price(BadPrice) | refused(Refusal)

pub var records = town.make_homes()

live saved = storage.slot(
  saved_key,
  Ledger(),
  from_text: text => read_saved(text, @records),
  area: :unsent,
  shows_notice: false,
)

pub live ledger = @saved.value
pub live is_unsaved = @saved.has_failed

// The slot stops reading storage while it has a change that's unsaved. This is the text that it
// would have read at the last `reread`.
var text_passed_over: Text? = none

pub live is_unreadable = if @is_unsaved {
  @text_passed_over is some(text) and read_saved(text, @records) is none
} else {
  @saved.is_unreadable
}

// What's saved may have been changed by hand, so it's held to the rules again.
fn read_saved(text: Str, homes: [Home]) -> Ledger? {
  found = try json.try_decode<Ledger>(text)
  if found.fits(homes) { found } else { none }
}

// Catches up with what's saved, since the tab may not have heard of another's write.
pub fn reread() {
  @saved.read_again()
  @text_passed_over = if @is_unsaved { Storage.get(:unsent, saved_key) } else { none }
}

fn refuse_if_unreadable() {
  reread()
  if @is_unreadable { fail Problem.unreadable }
}

// Left to itself, the slot would change an empty ledger, and save that over what it couldn't read.
// Any other fault is found inside `make_change`, and so comes second, as mending it wouldn't help.
fn change<R: Owned, E>(make_change: pure fn(edit Ledger) -> R fails E) -> R fails E | Problem {
  refuse_if_unreadable()
  @saved.change(make_change)
}

// `typed_price` is passed over if that kind of entry has no price.
pub fn add(spot: Spot, typed_price: Str) {
  homes = @records
  change(it => {
    price = if spot.kind.has_price { read_price(typed_price) } else { none }
    it.add(homes, Entry { spot, price })
  }) catch failure {
    fail match failure {
      BadPrice(it) => Problem.bad_price(it)
      Refusal(it) => Problem.refused(it)
      Problem(it) => it
    }
  }
}

// `text` is none if the file couldn't be read as text.
pub fn add_file(text: Text?) -> Taken {
  homes = @records
  lines = text.map(it => read_lines(it, homes))
  change(it => take_lines(edit it, homes, lines else fail Problem.not_text))
}

// If this is refused, the page's warning says why.
pub fn remove(spot: Spot) {
  change(it => it.remove(spot)) catch Problem(_) {}
}

pub fn remove_all() {
  // The slot would keep a copy of text that it can't read.
  if @is_unreadable { _ = Storage.set(:unsent, saved_key, none) }
  @saved.set(Ledger())

  // If that couldn't be saved, the warning has to go by what's in storage now.
  reread()
}
