// Finds the entered prices that look like slips, and counts the entries behind a figure. `homes`
// has the entries written in, and each home at the place that its id gives.
import ./amendment { amend }
import ./homes { History, Home, Price }
import ./ledger { Ledger, Spot }
import ./selection { Selection }

// Whether the entry there is a price that's out of line with the sale just before or after it.
// Sales that are set aside aren't in `sales`, so they're neither marked nor compared with.
pub fn needs_checking(spot: Spot, homes: [Home]) -> Bool {
  require spot.home_id < homes.size
  spec sales = homes[spot.home_id].history.sales

  claim result
    == (spot.kind is :sale | :correction and any later in 1..sales.size {
      (a, b) = (sales[later - 1], sales[later])
      (a.month == spot.month or b.month == spot.month)
        and (a.price > 2 * b.price or b.price > 2 * a.price)
    })

  if not spot.kind.has_price { return false }
  history = homes[spot.home_id].history
  for later in 1..history.sales.size {
    (a, b) = (history.sales[later - 1], history.sales[later])
    if spot.month != a.month and spot.month != b.month { continue }
    if Int(max(a.price, b.price)) > 2 * Int(min(a.price, b.price)) { return true }
  }

  false
}

// A sale that's set aside is never marked, whatever it's corrected to.
pub proof fn set_aside_sales_arent_marked(records: [Home], ledger: Ledger, spot: Spot) {
  require spot.home_id < records.size and records[spot.home_id].id == spot.home_id
  require ledger.fits(records) and ledger.has(Spot { ..spot, kind: :set_aside })
  claim if amend(records, ledger) returns homes { not needs_checking(spot, homes) }
}

pub data Included { entries: Size, to_check: Size }

pub fn included_in(selection: Selection, homes: [Home], ledger: Ledger) -> Included {
  require every entry in ledger.entries() { entry.spot.home_id < homes.size }

  claim result.entries
    == ledger.entries().count(entry => selection.admits(homes[entry.spot.home_id]))
  claim result.to_check == ledger.entries().count(entry => {
    selection.admits(homes[entry.spot.home_id]) and needs_checking(entry.spot, homes)
  })

  own = ledger.entries().filter(entry => selection.admits(homes[entry.spot.home_id]))
  Included { entries: own.size, to_check: own.count(entry => needs_checking(entry.spot, homes)) }
}
