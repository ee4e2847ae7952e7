// Which kinds of home were selling, and how that changed over a period.
import ./calendar { Quarter }
import ./homes { Home, Price }
import ./market { Deal, Market }
import ./median { median }
import ./period { Period }
import ./price_index { PriceIndex }
import ./selection { Facet, Group }

// One group's part of a market. `prices` has a list for each quarter.
pub data Segment { group: Group, prices: List<List<Price>>, index: PriceIndex }

// Splits a market by a facet, and leaves out any group that never had a sale. `homes` has each
// home at the place that its id gives.
pub fn segments(market: Market, homes: [Home], facet: Facet) -> List<Segment> {
  found = facet.groups().map(group => Segment {
    group,
    prices: market.deals.map(deals => prices_in(group, deals, homes)),
    index: PriceIndex(
      market.pairs.filter(pair => group.has(homes[pair.home_id])),
      market.index.start,
    ),
  })

  found.filter(segment => segment.prices.any(prices => not prices.is_empty()))
}

fn prices_in(group: Group, deals: [Deal], homes: [Home]) -> List<Price> {
  deals.filter(deal => group.has(homes[deal.home_id])).map(deal => deal.price)
}

// The segment's part of a quarter's sales, from 0 to 1. It's none if nothing sold.
pub fn Segment.share(self, market: Market, quarter: Quarter) -> F64? {
  total = market.deals[quarter].size
  if total == 0 { return none }
  F64(@prices[quarter].size) / F64(total)
}

// `typical_price` is the median of all the group's sales in the period, and `growth` is the change
// in the group's own index.
pub data Shift { group: Group, before: F64, after: F64, typical_price: Price?, growth: F64? }

// There's no shift to show unless both ends of the period had a sale.
pub fn shifts(market: Market, segments: [Segment], period: Period) -> List<Shift> {
  segments.filter_map(segment => Shift {
    group: segment.group,
    before: try segment.share(market, period.from),
    after: try segment.share(market, period.to),
    typical_price: median(segment.prices[period.from..period.to + 1].flat_map(prices => prices)),
    growth: segment.index.change(period.from, period.to)?.growth,
  })
}
