// The pairs behind the index's estimate for a period, and those that were kept out of it.
import ./market { Market }
import ./pairs { Pair }
import ./period { Period }
import ./price_index { PriceIndex, Role, is_usable }

// The index is fitted to all of its pairs at once, so those from outside a period count a little
// toward its estimate too. They have a shelf of their own.
pub table Shelf | label: Str {
  inside        | "In the period"
  outside       | "From outside it"
  renovated     | "Excluded for renovation"
  unusable      | "Unusable"
}

// Whether the home was bought, held or sold in any of the period's quarters.
fn touches(pair: Pair, period: Period) -> Bool {
  pair.from() <= period.to and period.from <= pair.to()
}

fn shelf_of(pair: Pair, index: PriceIndex, period: Period) -> Shelf? {
  is_inside = touches(pair, period)
  match index.role_of(pair) {
    :used if not index.covers(period.from) or not index.covers(period.to) => none
    :used => if is_inside { Shelf.inside } else { Shelf.outside }
    :renovated if is_inside => Shelf.renovated
    :same_quarter | :unchained if is_inside => Shelf.unusable
    else => none
  }
}

pub fn pairs_on(shelf: Shelf, market: Market, period: Period) -> List<Pair> {
  spec index = market.index
  spec has_estimate = index.covers(period.from) and index.covers(period.to)

  // With an estimate, each pair that the index was fitted to is listed, on the right side.
  claim if shelf is :inside | :outside and has_estimate {
    result == market.pairs.filter(pair => {
      is_usable(pair, market.pairs, index.start)
        and (pair.to() < period.from or period.to < pair.from()) == (shelf is :outside)
    })
  }

  // So is each of the period's pairs that was left out for a reason other than renovation.
  claim if shelf is :unusable {
    result == market.pairs.filter(pair => {
      not pair.is_renovated
        and not is_usable(pair, market.pairs, index.start)
        and pair.from() <= period.to
        and period.from <= pair.to()
    })
  }

  // No renovated pair is ever shown as evidence, and none in the period goes unlisted.
  claim every pair in result { pair.is_renovated == (shelf is :renovated) }
  claim if shelf is :renovated {
    result == market.pairs.filter(pair => {
      pair.is_renovated and pair.from() <= period.to and period.from <= pair.to()
    })
  }

  // Without an estimate, nothing is listed as being behind one.
  claim if shelf is :inside | :outside and not has_estimate { result.is_empty() }

  market.pairs.filter(pair => shelf_of(pair, market.index, period) == shelf)
}

// Between them, the two lists behind an estimate have each fitted pair once, and nothing else.
pub proof fn every_fitted_pair_is_listed(market: Market, period: Period) {
  require market.index.covers(period.from) and market.index.covers(period.to)
  claim is_permutation(
    pairs_on(:inside, market, period) + pairs_on(:outside, market, period),
    market.pairs.filter(pair => is_usable(pair, market.pairs, market.index.start)),
  )
}

// `influence` is the pair's share of all the weight behind the estimate, and `index_growth` is what
// the index did between the pair's own two quarters.
pub data Exhibit { pair: Pair, role: Role, influence: F64, index_growth: F64? }

pub fn exhibits(shelf: Shelf, market: Market, period: Period) -> List<Exhibit> {
  claim result.map(exhibit => exhibit.pair) == pairs_on(shelf, market, period)
  claim every exhibit in result { exhibit.role == market.index.role_of(exhibit.pair) }

  index = market.index
  total = market.pairs.sum(pair => pull(pair, index, period))
  pairs_on(shelf, market, period).map(pair => Exhibit {
    pair,
    role: index.role_of(pair),
    influence: if total > 0.0 { pull(pair, index, period) / total } else { 0.0 },
    index_growth: index.change(pair.from(), pair.to())?.growth,
  })
}

// A weight can be negative. For instance, a high price in the period's first quarter lowers the
// estimate of the rise since then.
fn pull(pair: Pair, index: PriceIndex, period: Period) -> F64 {
  (index.weight(pair, period.from, period.to) else 0.0).abs()
}
