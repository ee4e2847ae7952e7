// Whether renovated homes account for some of a gap between the median and the index.
import ./calendar { Quarter }
import ./comparison { compare }
import ./market { Market }
import ./period { Period }

// Round prices can bring the median exactly two points nearer. That counts, so this allows for a
// float's rounding.
const two_points = 0.02 - 1e-12

// `growth` is the median's without the renovated sales.
pub type Renovation = part_of_gap(growth: F64) | every_sale_in(Quarter)

pub fn renovation_behind(market: Market, period: Period) -> Renovation? {
  spec figures = compare(market, period)
  spec is_divergence = figures.verdict().is_divergence
  spec is_first_renovated = market.deals[period.from].all(deal => deal.is_renovated)
  spec is_last_renovated = market.deals[period.to].all(deal => deal.is_renovated)

  claim is_divergence or result is none

  // An end with only renovated sales is named, and the later one if both are.
  claim (result is some(:every_sale_in(_)))
    == (is_divergence and (is_first_renovated or is_last_renovated))
  claim if result is some(:every_sale_in(quarter)) {
    quarter == if is_last_renovated { period.to } else { period.from }
  }

  // Nobody is told that every home sold had been renovated when one hadn't, or when none sold.
  claim if result is some(:every_sale_in(quarter)) {
    not market.deals[quarter].is_empty()
      and every deal in market.deals[quarter] { deal.is_renovated }
  }

  // Otherwise the change without them is quoted, just when it's two points nearer the index's.
  claim if is_divergence
      and figures.median is some(median)
      and figures.index is some(index)
      and market.unrenovated_median(period.from) is some(first)
      and market.unrenovated_median(period.to) is some(last) {
    if (median - index.growth).abs() - (F64(last) / F64(first) - index.growth).abs()
        >= 0.02 - 1e-12 {
      identical(result, some(Renovation.part_of_gap(F64(last) / F64(first))))
    } else {
      result is none
    }
  }

  comparison = compare(market, period)
  if not comparison.verdict().is_divergence { return none }
  (some(median), some(index)) =
    (comparison.median, comparison.index?.growth) else panic("a divergence has both figures")
  last = market.unrenovated_median(period.to) else return some(:every_sale_in(period.to))
  first = market.unrenovated_median(period.from) else return some(:every_sale_in(period.from))
  growth = F64(last) / F64(first)
  if (median - index).abs() - (growth - index).abs() >= two_points {
    some(:part_of_gap(growth))
  } else {
    none
  }
}
