// All that the dashboard knows about the selected homes: their sales, their medians and their
// index.
import ./calendar { Month, Quarter, all_quarters, quarter_count, quarter_of }
import ./chains { chained_quarters, is_chained }
import ./homes { Home, Price, Sale }
import ./median { median }
import ./pairs { Pair, pairs_of }
import ./period { Period }
import ./price_index { PriceIndex, Role, is_usable }
import ./selection { Selection }

// A sale, as it's filed under its quarter. It's renovated if its home had a renovation recorded in
// or before its month.
pub data Deal { home_id: Size, price: Price, is_renovated: Bool }

// `set_aside` has the month of each sale that's set aside. Those are in none of the other fields.
pub type Market {
  pub readonly home_count: Size,
  pub readonly deals: List<List<Deal>>,
  pub readonly medians: List<Price?>,
  pub readonly pairs: List<Pair>,
  pub readonly index: PriceIndex,
  pub readonly set_aside: List<Month>,
}
  claim @deals.size == quarter_count and @medians.size == quarter_count
  claim every quarter: Quarter {
    @medians[quarter] == median(@deals[quarter].map(deal => deal.price))
  }
  claim @index.is_built_from(@pairs, @index.start)

pub fn Market.new(homes: [Home], selection: Selection, start: Quarter) -> Market {
  spec admitted = homes.filter(home => selection.admits(home))

  claim result.home_count == admitted.size
  claim result.set_aside == admitted.flat_map(home => home.history.set_aside)

  // A quarter has each sale that a selected home had in its three months, once, and no other.
  claim every quarter: Quarter { result.deals[quarter] == deals_in(quarter, admitted) }

  claim result.pairs == admitted.flat_map(pairs_of) and result.index.start == start
  claim every quarter: Quarter {
    result.index.covers(quarter) == is_chained(result.pairs, start, quarter)
  }

  selected = homes.filter(home => selection.admits(home))
  deals = deals_by_quarter(selected)
  pairs = selected.flat_map(pairs_of)
  Market {
    home_count: selected.size,
    medians: deals.map(in_quarter => median(in_quarter.map(deal => deal.price))),
    deals,
    index: PriceIndex(pairs, start),
    pairs,
    set_aside: selected.flat_map(home => home.history.set_aside),
  }
}

pub spec fn deals_in(quarter: Quarter, homes: [Home]) -> [Deal] {
  homes.flat_map(home => deals_among(home.history.sales, home, quarter))
}

spec fn deals_among(sales: [Sale], home: Home, quarter: Quarter) -> [Deal] {
  sales.filter(sale => quarter * 3 <= sale.month < quarter * 3 + 3).map(sale => Deal {
    home_id: home.id,
    price: sale.price,
    is_renovated: any month in home.history.renovations { month <= sale.month },
  })
}

// The median is the ordinary one, so it has every sale, paired or not and renovated or not.
fn deals_by_quarter(homes: [Home]) -> List<List<Deal>> {
  claim result.size == quarter_count
  claim every quarter: Quarter { result[quarter] == deals_in(quarter, homes) }

  var deals = List.filled(quarter_count, List<Deal>())
  for done, home in homes {
    invariant every quarter: Quarter { deals[quarter] == deals_in(quarter, homes[..done]) }

    for filed, sale in home.history.sales {
      invariant every quarter: Quarter {
        deals[quarter]
          == deals_in(quarter, homes[..done])
            + deals_among(home.history.sales[..filed], home, quarter)
      }

      is_renovated = home.history.renovations.any(month => month <= sale.month)
      deals[sale.quarter()].push(Deal { home_id: home.id, price: sale.price, is_renovated })
    }
  }

  deals
}

pub fn Market.sale_count(self) -> Int { @deals.sum(in_quarter => in_quarter.size) }

// Whether an end of the period had sales, all of which are set aside.
pub fn Market.has_set_aside_end(self, period: Period) -> Bool {
  claim result == any month in @set_aside {
    (month / 3 == period.from or month / 3 == period.to) and @deals[month / 3].is_empty()
  }

  @set_aside.any(month => {
    quarter = quarter_of(month)
    (quarter == period.from or quarter == period.to) and @deals[quarter].is_empty()
  })
}

pub fn Market.pair_count(self, role: Role) -> Size {
  claim if role is :renovated { result == @pairs.count(pair => pair.is_renovated) }
  claim if role is :used {
    result == @pairs.count(pair => is_usable(pair, @pairs, @index.start))
  }

  @pairs.count(pair => @index.role_of(pair) == role)
}

// How many of the index's pairs have one of their sales in this quarter.
pub fn Market.pairs_at(self, quarter: Quarter) -> Size {
  @pairs.count(
    pair => (pair.from() == quarter or pair.to() == quarter) and @index.role_of(pair) is :used
  )
}

// No pair is dropped without being counted, and none is counted twice.
pub proof fn every_pair_is_counted(market: Market) {
  claim market.pairs.size
    == market.pair_count(:used)
      + market.pair_count(:renovated)
      + market.pair_count(:same_quarter)
      + market.pair_count(:unchained)
}

// The median's growth from one quarter to another, if both had a sale.
pub fn Market.median_growth(self, from: Quarter, to: Quarter) -> F64? {
  claim (result is none) == (@deals[from].is_empty() or @deals[to].is_empty())
  claim if @medians[from] is some(first) and @medians[to] is some(last) {
    identical(result, some(F64(last) / F64(first)))
  }

  F64(try @medians[to]) / F64(try @medians[from])
}

// The median of a quarter's sales that weren't renovated, if it had any.
pub fn Market.unrenovated_median(self, quarter: Quarter) -> Price? {
  claim (result is none) == @deals[quarter].all(deal => deal.is_renovated)

  median(@deals[quarter].filter(deal => not deal.is_renovated).map(deal => deal.price))
}

// From the raw records: that median has each sale that a selected home had in the quarter before
// any renovation of it, once, and no other.
pub proof fn only_renovated_sales_are_left_out(
  homes: [Home],
  selection: Selection,
  start: Quarter,
  quarter: Quarter,
) {
  spec admitted = homes.filter(home => selection.admits(home))

  claim if Market(homes, selection, start) returns market {
    market.unrenovated_median(quarter)
      == median(admitted.flat_map(home => prices_before_work(home.history.sales, home, quarter)))
  }

  homes_are_marked(admitted, quarter, admitted.size)
}

spec fn prices_before_work(sales: [Sale], home: Home, quarter: Quarter) -> [Price] {
  sales
    .filter(
      sale => sale.month / 3 == quarter
        and home.history.renovations.all(month => sale.month < month)
    )
    .map(sale => sale.price)
}

spec fn unmarked_prices(deals: [Deal]) -> [Price] {
  deals.filter(deal => not deal.is_renovated).map(deal => deal.price)
}

// The deals that aren't marked are the sales before any work, among the first `count` homes.
proof fn homes_are_marked(homes: [Home], quarter: Quarter, count: Int) {
  require 0 <= count <= homes.size
  decreases count
  claim unmarked_prices(deals_in(quarter, homes[..count]))
    == homes[..count].flat_map(home => prices_before_work(home.history.sales, home, quarter))

  if count == 0 { return }
  homes_are_marked(homes, quarter, count - 1)
  sales_are_marked(homes[count - 1], quarter, homes[count - 1].history.sales.size)
}

// The same, among one home's first `count` sales.
proof fn sales_are_marked(home: Home, quarter: Quarter, count: Int) {
  require 0 <= count <= home.history.sales.size
  decreases count
  claim unmarked_prices(deals_among(home.history.sales[..count], home, quarter))
    == prices_before_work(home.history.sales[..count], home, quarter)

  if count > 0 { sales_are_marked(home, quarter, count - 1) }
}

// The price that stands for 100 when the median is drawn beside the index. That's the median of
// the starting quarter, or of the first quarter with a sale if the starting one had none.
pub fn Market.base_price(self) -> Price? {
  if @medians[@index.start] is some(price) { return price }
  @medians.filter_map(price => price).first()
}

// The earliest start that would give the most quarters a value, if that's more than have one now.
pub fn Market.better_start(self) -> Quarter? {
  var best: Quarter? = none, most = all_quarters.count(quarter => @index.covers(quarter))
  for start in all_quarters {
    if @index.covers(start) { continue }
    count = chained_quarters(@pairs, start).count(is_reached => is_reached)
    if count > most { (best, most) = (some(start), count) }
  }

  best
}
