// Answers an agent's question about one home: is it worth more than it last sold for?
import ./calendar { Month, Quarter, last_quarter, month_count }
import ./homes { Home, Sale }
import ./pairs { pairs_of }
import ./price_index { PriceIndex }
import ./regression { Estimate }

// When a home's latest renovation was, if that may be since its last sale. Records go by month, so
// work in the month of a sale may have come before it or after it.
pub type Work = none_since | in_month_of_sale | after_sale

// The index is that of the home's neighborhood, and its starting quarter is the last sale's.
// Here and below, the last sale is the latest that isn't set aside.
pub data Valuation { sale: Sale, is_later_set_aside: Bool, work: Work, index: PriceIndex }

pub type Outlook = just_sold | renovated | renovated_at_sale | no_index | too_close | more | less

// A home that has never sold at market has no price to carry forward.
pub fn value(home: Home, homes: [Home]) -> Valuation? {
  claim (result is none) == home.history.sales.is_empty()
  claim if result is some(valuation) {
    home.history.sales.has(valuation.sale)
      and every sale in home.history.sales { sale.month <= valuation.sale.month }
  }

  claim if result is some(valuation) {
    valuation.sale == home.history.sales[home.history.sales.size - 1]
  }

  claim if result is some(valuation) {
    valuation.is_later_set_aside == any month in home.history.set_aside {
      every sale in home.history.sales { sale.month < month }
    }
  }

  // It's marked as renovated just when work was recorded in or after the month of its last sale.
  claim if result is some(valuation) {
    (valuation.work is not :none_since) == any month in home.history.renovations {
      every sale in home.history.sales { sale.month <= month }
    }
  }

  // The page says that the figures leave work out just when the last price can't have had it in.
  claim if result is some(valuation) {
    (valuation.outlook() is :renovated) == any month in home.history.renovations {
      every sale in home.history.sales { sale.month < month }
    }
  }

  // Its index is that of all the homes in its neighborhood and no others, started at that sale.
  claim if result is some(valuation) {
    valuation.index.is_built_from(
      homes.filter(other => other.neighborhood == home.neighborhood).flat_map(pairs_of),
      valuation.sale.month / 3,
    )
  }

  sale = try home.history.sales.last()
  neighbors = homes.filter(other => other.neighborhood == home.neighborhood)
  Valuation {
    sale,
    is_later_set_aside: home.history.set_aside.any(month => month > sale.month),
    work: work_since(sale, home.history.renovations),
    index: PriceIndex(neighbors.flat_map(pairs_of), sale.quarter()),
  }
}

fn work_since(sale: Sale, renovations: [Month]) -> Work {
  if renovations.any(month => month > sale.month) { return :after_sale }
  if renovations.has(sale.month) { :in_month_of_sale } else { :none_since }
}

// The home's worth in a quarter, as a multiple of its last price.
pub fn Valuation.growth_by(self, quarter: Quarter) -> Estimate? {
  claim identical(result, @index.change(@sale.month / 3, quarter, is_one_home: true))

  @index.change(@sale.quarter(), quarter, is_one_home: true)
}

// The price that a growth would make of the last one.
pub fn Valuation.price_after(self, growth: F64) -> F64 { F64(@sale.price) * growth }

pub fn Valuation.outlook(self) -> Outlook {
  spec is_unchanged = @work is :none_since
  spec is_recent = @sale.month >= month_count - 3
  spec has_value = @index.covers(@sale.month / 3) and @index.covers(last_quarter)

  claim (result is :renovated) == (@work is :after_sale)
  claim (result is :renovated_at_sale) == (@work is :in_month_of_sale)
  claim (result is :just_sold) == (is_unchanged and is_recent)
  claim (result is :no_index) == (is_unchanged and not is_recent and not has_value)

  // Any other home has gained or lost just when its whole range says so.
  claim if is_unchanged and not is_recent and @growth_by(last_quarter) is some(estimate) {
    if estimate.range is some(range) {
      (result is :more) == (range.low > 1.0) and (result is :less) == (range.high < 1.0)
    } else {
      result is :too_close
    }
  }

  // Nobody is told that their home has gained or lost if it's changed, or the index has no value.
  claim if result is :more | :less { is_unchanged and @index.covers(last_quarter) }

  if @work is :after_sale { return :renovated }
  if @work is :in_month_of_sale { return :renovated_at_sale }
  if @sale.quarter() == last_quarter { return :just_sold }
  estimate = @growth_by(last_quarter) else return :no_index
  range = estimate.range else return :too_close
  if range.has(1.0) { return :too_close }
  if estimate.growth > 1.0 { :more } else { :less }
}
