// What an agent has entered, and the rules for what may be. Wherever a function takes `records`,
// those are the town's homes without any entries, each at the place that its id gives.
import json { Json }
import ./calendar { Month }
import ./homes { Home, Price }

pub const most_entries = 5000
pub const lowest_price = 10_000
pub const highest_price = 10_000_000

pub type EnteredPrice = Price where lowest_price <= it <= highest_price

pub table Kind | label: Str   | noun: Str    | has_price: Bool {
  sale         | "Sale"       | "sale"       | true
  renovation   | "Renovation" | "renovation" | false
  correction   | "Correction" | "correction" | true
  set_aside    | "Set aside"  | "set-aside"  | false
}

// A home has room for one entry of each kind in each month.
pub data Spot { home_id: Size, kind: Kind, month: Month }

pub data Entry { spot: Spot, price: EnteredPrice? } where (price is not none) == spot.kind.has_price

pub type Refusal =
  | second(Spot)
  | nothing_to_correct(Month)
  | nothing_to_set_aside(Month)
  | same_price
  | too_many

// The entries are in the order that they were made.
pub type Ledger { prices: Map<Spot, EnteredPrice?> }
  claim @prices.size <= 5000
  claim every spot, price in @prices { (price is none) == (spot.kind is :renovation | :set_aside) }

pub Ledger is Json

pub fn Ledger.new() -> Ledger { Ledger { prices: Map() } }

pub fn Ledger.size(self) -> Size { @prices.size }

pub fn Ledger.entries(self) -> List<Entry> { @prices.map((spot, price) => Entry { spot, price }) }

pub fn Ledger.has(self, spot: Spot) -> Bool { @prices.has(spot) }

pub fn Ledger.price_at(self, spot: Spot) -> EnteredPrice? { try @prices.get(spot) }

// Whether the records allow each of the entries.
pub fn Ledger.fits(self, records: [Home]) -> Bool {
  @prices.all((spot, price) => {
    spot.home_id < records.size and clash(records[spot.home_id], Entry { spot, price }) is none
  })
}

pub fn Ledger.add(edit self, records: [Home], entry: Entry) {
  require entry.spot.home_id < records.size

  claim succeeds
    == (is_allowed(records[entry.spot.home_id], entry)
      and not (old self).has(entry.spot)
      and (old self).size() < 5000)
  claim if fails { identical(self, old self) } else { @entries() == (old self).entries() + [entry] }
  claim if (old self).fits(records) { @fits(records) }

  if clash(records[entry.spot.home_id], entry) is some(refusal) { fail refusal }
  if @has(entry.spot) { fail Refusal.second(entry.spot) }
  if @size() == most_entries { fail Refusal.too_many }
  @prices[entry.spot] = entry.price
}

pub fn Ledger.remove(edit self, spot: Spot) {
  claim @prices.keys() == (old @prices).keys().filter(other => other != spot)
  claim every other: Spot {
    other == spot or @price_at(other) == (old self).price_at(other)
  }

  claim every records: List<Home> { not (old self).fits(records) or @fits(records) }

  @prices.retain((other, _) => other != spot)
}

// Why the home's own record rules the entry out, if it does.
fn clash(home: Home, entry: Entry) -> Refusal? {
  month = entry.spot.month
  match entry.spot.kind {
    :sale if home.history.sale_in(month) is not none => Refusal.second(entry.spot)
    :renovation if home.history.renovations.has(month) => Refusal.second(entry.spot)
    :correction => {
      sale = home.history.sale_in(month) else return some(:nothing_to_correct(month))
      if entry.price == sale.price { Refusal.same_price } else { none }
    }
    :set_aside if home.history.sale_in(month) is none => Refusal.nothing_to_set_aside(month)
    else => none
  }
}

spec fn is_allowed(home: Home, entry: Entry) -> Bool {
  sold = home.history.sales.filter(sale => sale.month == entry.spot.month)
  match entry.spot.kind {
    :sale => sold.is_empty()
    :renovation => every month in home.history.renovations { month != entry.spot.month }
    :correction => not sold.is_empty() and entry.price != sold[0].price
    :set_aside => not sold.is_empty()
  }
}

// Removing an entry leaves the ledger as if it had never been made, whatever was entered since.
pub proof fn removing_undoes_adding(ledger: Ledger, records: [Home], entry: Entry, later: Entry) {
  require entry.spot.home_id < records.size and later.spot.home_id < records.size
  claim if with_entry(ledger, records, entry) returns once {
    if with_entry(once, records, later) returns twice {
      without(twice, entry.spot) == with_entry(ledger, records, later)
    }
  }
}

spec fn with_entry(ledger: Ledger, records: [Home], entry: Entry) -> Ledger fails Refusal {
  require entry.spot.home_id < records.size

  var changed = ledger
  changed.add(records, entry)
  changed
}

spec fn without(ledger: Ledger, spot: Spot) -> Ledger {
  var changed = ledger
  changed.remove(spot)
  changed
}
