// Small homes, pairs and entries for the other tests to work by hand, and periods for them to try.
import ./calendar { Month, Quarter, all_quarters }
import ./homes { History, Home, Price, Sale }
import ./ledger { EnteredPrice, Entry, Ledger, Spot }
import ./pairs { Pair, pairs_of }
import ./period { Period }

pub const all_periods: List<Period> =
  all_quarters.flat_map(to => all_quarters[..to].map(from => Period { from, to }))

// Each sale is a month and a price.
pub fn home_with(sales: [(Month, Price)], renovations: [Month] = [], aside: [Month] = []) -> Home {
  Home {
    id: 0,
    address: "1 Test Street",
    neighborhood: :millside,
    size: :medium,
    home_type: :detached,
    history: History(
      sales.map(((month, price)) => Sale { month, price }),
      renovations,
      set_aside: aside,
    ),
  }
}

// A home that sold for `first` in one quarter and for `second` in another.
pub fn resale(from: Quarter, to: Quarter, first: Price = 100, second: Price = 100) -> Pair {
  pairs_of(home_with([(from * 3, first), (to * 3, second)]))[0]
}

pub fn renovated(from: Quarter, to: Quarter, first: Price = 100, second: Price = 100) -> Pair {
  pairs_of(home_with([(from * 3, first), (to * 3, second)], renovations: [from * 3]))[0]
}

// From the first quarter to the second, the cottage gains a tenth and so does the villa. But two
// flats sell only in the first, and a mansion only in the second, so the median leaps.
pub fn hamlet() -> List<Home> {
  [
    Home { ..home_with([(0, 200), (3, 220)]), id: 0, address: "1 Cottage Row" },
    Home { ..home_with([(1, 600), (4, 660)]), id: 1, neighborhood: :heights, size: :large },
    Home { ..home_with([(1, 100)]), id: 2, size: :small, home_type: :condo },
    Home { ..home_with([(2, 120), (6, 300)], [4]), id: 3, size: :small, home_type: :condo },
    Home { ..home_with([(5, 900)]), id: 4, neighborhood: :heights, size: :large },
  ]
}

pub fn sale(month: Month, price: EnteredPrice, home_id: Size = 0) -> Entry {
  Entry { spot: Spot { home_id, kind: :sale, month }, price }
}

pub fn renovation(month: Month, home_id: Size = 0) -> Entry {
  Entry { spot: Spot { home_id, kind: :renovation, month }, price: none }
}

pub fn correction(month: Month, price: EnteredPrice, home_id: Size = 0) -> Entry {
  Entry { spot: Spot { home_id, kind: :correction, month }, price }
}

pub fn set_aside(month: Month, home_id: Size = 0) -> Entry {
  Entry { spot: Spot { home_id, kind: :set_aside, month }, price: none }
}

pub fn ledger_of(records: [Home], entries: [Entry]) -> Ledger {
  var ledger = Ledger()
  for entry in entries {
    ledger.add(records, entry) catch refusal { panic("refused: {refusal}") }
  }

  ledger
}
