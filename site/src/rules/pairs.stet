// Pairs each sale of a home with that home's next sale. One that's set aside is in no pair. But it
// did happen, so the sales on either side of it aren't consecutive, and make no pair either.
import ./calendar { Month, Quarter }
import ./homes { History, Home, Sale }

// Only this file can make a Pair, so there's no other way for two sales to reach the index.
pub type Pair {
  pub readonly home_id: Size,
  pub readonly bought: Sale,
  pub readonly sold: Sale,
  pub readonly is_renovated: Bool,
}
  claim @bought.month <= @sold.month

pub fn Pair.from(self) -> Quarter {
  claim result * 3 <= @bought.month < result * 3 + 3

  @bought.quarter()
}

pub fn Pair.to(self) -> Quarter {
  claim result * 3 <= @sold.month < result * 3 + 3

  @sold.quarter()
}

// The second price as a multiple of the first.
pub fn Pair.growth(self) -> F64 { F64(@sold.price) / F64(@bought.price) }

// A renovation in the very month of a sale may have come before it or after it. So it counts
// against the pairs on both sides.
fn is_renovated_between(renovations: [Month], bought: Sale, sold: Sale) -> Bool {
  renovations.any(month => bought.month <= month <= sold.month)
}

pub fn pairs_of(home: Home) -> List<Pair> {
  spec sales = home.history.sales

  // There's one pair for each sale and the one that came next, unless that one is set aside.
  claim result.map(pair => (pair.bought, pair.sold)) == consecutive(home.history, sales.size)
  claim every pair in result {
    pair.home_id == home.id and sales.has(pair.bought) and sales.has(pair.sold)
  }

  // No pair skips over a sale, even one that's set aside.
  claim every pair in result {
    every sale in sales { not (pair.bought.month < sale.month < pair.sold.month) }
  }

  claim every pair in result {
    every month in home.history.set_aside { not (pair.bought.month < month < pair.sold.month) }
  }

  // A pair is marked if a renovation falls within it, and never otherwise.
  claim every pair in result {
    pair.is_renovated == any month in home.history.renovations {
      pair.bought.month <= month and month <= pair.sold.month
    }
  }

  var pairs = List<Pair>()
  for i in 1..home.history.sales.size {
    (bought, sold) = (home.history.sales[i - 1], home.history.sales[i])
    if home.history.set_aside.any(month => bought.month < month < sold.month) { continue }
    is_renovated = is_renovated_between(home.history.renovations, bought, sold)
    pairs.push(Pair { home_id: home.id, bought, sold, is_renovated })
  }

  pairs
}

// The neighbors among the first `count` sales that have no sale set aside between them.
spec fn consecutive(history: History, count: Int) -> [(Sale, Sale)] {
  require count <= history.sales.size

  range_list(1, count)
    .map(later => (history.sales[later - 1], history.sales[later]))
    .filter(((a, b)) => history.set_aside.all(month => month <= a.month or b.month <= month))
}
