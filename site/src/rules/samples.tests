// Small homes and pairs for the other tests to work by hand.
import ./calendar { Month, Quarter }
import ./homes { History, Home, Price, Sale }
import ./pairs { Pair, pairs_of }

// Each sale is a month and a price.
pub fn home_with(sales: [(Month, Price)], renovations: [Month] = []) -> Home {
  Home {
    id: 0,
    address: "1 Test Street",
    neighborhood: :millside,
    size: :medium,
    home_type: :detached,
    history: History(sales.map(((month, price)) => Sale { month, price }), renovations),
  }
}

// A home that sold for `first` in one quarter and for `second` in another.
pub fn resale(from: Quarter, to: Quarter, first: Price = 100, second: Price = 100) -> Pair {
  pairs_of(home_with([(from * 3, first), (to * 3, second)]))[0]
}

pub fn renovated(from: Quarter, to: Quarter, first: Price = 100, second: Price = 100) -> Pair {
  pairs_of(home_with([(from * 3, first), (to * 3, second)], renovations: [from * 3]))[0]
}
