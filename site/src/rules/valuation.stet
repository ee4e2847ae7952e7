// Answers an agent's question about one home: is it worth more than it last sold for?
import ./calendar { Quarter, last_quarter }
import ./homes { Home, Sale }
import ./pairs { pairs_of }
import ./price_index { PriceIndex }
import ./regression { Estimate }

// The index is that of the home's neighborhood, and its starting quarter is the last sale's.
pub data Valuation { sale: Sale, is_renovated_since: Bool, index: PriceIndex }

pub type Outlook = just_sold | renovated | no_index | too_close | more | less

// A home that has never sold has no price to carry forward.
pub fn value(home: Home, homes: [Home]) -> Valuation? {
  claim (result is none) == home.history.sales.is_empty()
  claim if result is some(valuation) {
    home.history.sales.has(valuation.sale)
      and every sale in home.history.sales { sale.month <= valuation.sale.month }
  }

  sale = try home.history.sales.last()
  neighbors = homes.filter(other => other.neighborhood == home.neighborhood)
  Valuation {
    sale,
    is_renovated_since: home.history.renovations.any(month => month >= sale.month),
    index: PriceIndex(neighbors.flat_map(pairs_of), sale.quarter()),
  }
}

// The home's worth in a quarter, as a multiple of its last price.
pub fn Valuation.growth_by(self, quarter: Quarter) -> Estimate? {
  @index.change(@sale.quarter(), quarter, is_one_home: true)
}

// The price that a growth would make of the last one.
pub fn Valuation.price_after(self, growth: F64) -> F64 { F64(@sale.price) * growth }

pub fn Valuation.outlook(self) -> Outlook {
  // Nobody is told that their home has gained or lost if it's changed, or the index has no value.
  claim if result is :more | :less { not @is_renovated_since and @index.covers(last_quarter) }

  if @is_renovated_since { return :renovated }
  if @sale.quarter() == last_quarter { return :just_sold }
  estimate = @growth_by(last_quarter) else return :no_index
  range = estimate.range else return :too_close
  if range.has(1.0) { return :too_close }
  if estimate.growth > 1.0 { :more } else { :less }
}
