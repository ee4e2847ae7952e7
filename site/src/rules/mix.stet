// Which kinds of home were selling, and how that changed over a period.
import ./calendar { Quarter }
import ./homes { Home, Price }
import ./market { Deal, Market }
import ./median { median }
import ./pairs { pairs_of }
import ./period { Period }
import ./price_index { PriceIndex }
import ./selection { Facet, Group, Selection }

// One group's part of a market. `prices` has a list for each quarter.
pub data Segment { group: Group, prices: List<List<Price>>, index: PriceIndex }

// Splits a market by a facet, and leaves out any group that never had a sale. `homes` has each
// home at the place that its id gives.
pub fn segments(market: Market, homes: [Home], facet: Facet) -> List<Segment> {
  // Each of the facet's groups that had a sale is there once, and no other group is.
  claim result.map(segment => segment.group)
    == facet.groups().filter(group => has_sold(group, market, homes))
  claim every segment in result { segment.is_part_of(market, homes) }

  found = facet.groups().map(group => segment_of(group, market, homes))
  prove every i, segment in found {
    segment.group == facet.groups()[i]
      and segment.prices.any(prices => not prices.is_empty())
        == has_sold(segment.group, market, homes)
  }

  prove found.map(segment => segment.group) == facet.groups()
  found.filter(segment => segment.prices.any(prices => not prices.is_empty()))
}

spec fn is_in(group: Group, home_id: Size, homes: [Home]) -> Bool {
  home_id < homes.size and group.has(homes[home_id])
}

spec fn has_sold(group: Group, market: Market, homes: [Home]) -> Bool {
  any quarter: Quarter {
    any deal in market.deals[quarter] { is_in(group, deal.home_id, homes) }
  }
}

// Whether the segment has just its group's part of the market's pairs and sales.
spec fn Segment.is_part_of(self, market: Market, homes: [Home]) -> Bool {
  pairs = market.pairs.filter(pair => is_in(@group, pair.home_id, homes))
  @index.is_built_from(pairs, market.index.start)
    and @prices.size == market.deals.size
    and every quarter, deals in market.deals {
      @prices[quarter]
        == deals.filter(deal => is_in(@group, deal.home_id, homes)).map(deal => deal.price)
    }
}

fn segment_of(group: Group, market: Market, homes: [Home]) -> Segment {
  claim result.group == group and result.is_part_of(market, homes)
  claim result.prices.any(prices => not prices.is_empty()) == has_sold(group, market, homes)

  Segment {
    group,
    prices: market.deals.map(deals => prices_in(group, deals, homes)),
    index: PriceIndex(
      market.pairs.filter(pair => group.has(homes[pair.home_id])),
      market.index.start,
    ),
  }
}

// The brief's three rules hold for each group's own index too. It's built from the pairs of just
// those selected homes that are in the group, and starts where the main index does.
pub proof fn each_group_has_its_own_index(
  homes: [Home],
  selection: Selection,
  start: Quarter,
  facet: Facet,
) {
  require every place, home in homes { home.id == place }
  claim if Market(homes, selection, start) returns market {
    if segments(market, homes, facet) returns found {
      every segment in found {
        segment.index.is_built_from(
          homes
            .filter(home => selection.admits(home) and segment.group.has(home))
            .flat_map(pairs_of),
          start,
        )
      }
    }
  }

  prove every group: Group {
    homes
        .filter(home => selection.admits(home))
        .flat_map(pairs_of)
        .filter(pair => is_in(group, pair.home_id, homes))
      == homes.filter(home => selection.admits(home) and group.has(home)).flat_map(pairs_of)
  } by {
    pairs_follow_homes(homes, selection, group, homes.size)
  }
}

// Among the first `count` homes, picking a group's pairs is the same as pairing the group's homes.
proof fn pairs_follow_homes(homes: [Home], selection: Selection, group: Group, count: Int) {
  require 0 <= count <= homes.size and every place, home in homes { home.id == place }
  decreases count
  claim homes[..count]
      .filter(home => selection.admits(home))
      .flat_map(pairs_of)
      .filter(pair => is_in(group, pair.home_id, homes))
    == homes[..count].filter(home => selection.admits(home) and group.has(home)).flat_map(pairs_of)

  if count == 0 { return }
  pairs_follow_homes(homes, selection, group, count - 1)
  last = homes[count - 1]
  prove pairs_of(last).filter(pair => is_in(group, pair.home_id, homes))
    == if group.has(last) { pairs_of(last) } else { [] }
}

fn prices_in(group: Group, deals: [Deal], homes: [Home]) -> List<Price> {
  deals.filter(deal => group.has(homes[deal.home_id])).map(deal => deal.price)
}

// The segment's part of a quarter's sales, from 0 to 1. It's none if nothing sold.
pub fn Segment.share(self, market: Market, quarter: Quarter) -> F64? {
  total = market.deals[quarter].size
  if total == 0 { return none }
  F64(@prices[quarter].size) / F64(total)
}

// Whether the segment's share rose or fell by two points or more, which is a fiftieth. It's worked
// out in whole numbers, since floats can put an exact two points just under that.
fn Segment.is_shift_notable(self, market: Market, period: Period) -> Bool {
  (first, last) = (Int(market.deals[period.from].size), Int(market.deals[period.to].size))
  50 * (@prices[period.to].size * first - @prices[period.from].size * last).abs() >= first * last
}

// `typical_price` is the median of all the group's sales in the period, and `growth` is the change
// in the group's own index.
pub data Shift {
  group: Group,
  before: F64,
  after: F64,
  is_notable: Bool,
  typical_price: Price?,
  growth: F64?,
}

// There's no shift to show unless both ends of the period had a sale.
pub fn shifts(market: Market, segments: [Segment], period: Period) -> List<Shift> {
  claim result.size
    == if market.deals[period.from].is_empty() or market.deals[period.to].is_empty() {
      0
    } else {
      segments.size
    }

  // Each row shows its own group's index, over this period.
  claim every i, shift in result {
    shift.group == segments[i].group
      and identical(shift.growth, segments[i].index.change(period.from, period.to)?.growth)
  }

  segments.filter_map(segment => Shift {
    group: segment.group,
    before: try segment.share(market, period.from),
    after: try segment.share(market, period.to),
    is_notable: segment.is_shift_notable(market, period),
    typical_price: median(segment.prices[period.from..period.to + 1].flat_map(prices => prices)),
    growth: segment.index.change(period.from, period.to)?.growth,
  })
}
