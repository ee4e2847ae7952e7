import ../town/town { make_homes }
import ./samples { hamlet }
import ./selection { Group }

fn market_of(groups: List<Group>, start: Quarter = 0) -> Market {
  Market(hamlet(), Selection { groups }, start)
}

test "the median has every sale, and the index only the pairs that aren't renovated" {
  market = market_of([])
  expect market.medians[0..4] == [some(160), some(660), some(300), none]
  expect market.index.level(1)?.to_fixed(1) == "110.0"
  expect market.index.level(2) is none
  expect (market.sale_count(), market.pair_count(:used), market.pair_count(:renovated)) == (8, 2, 1)
}

test "the town's medians without renovated homes, in 2020 Q1 and 2025 Q4" {
  market = Market(make_homes(), Selection {}, 0)
  expect market.unrenovated_median(4) == 317_000 and market.unrenovated_median(27) == 427_750
}

test "groups of one facet add up, and those of different facets narrow each other" {
  expect market_of([:size(:small)]).home_count == 2
  expect market_of([:size(:small), :size(:large)]).home_count == 4
  expect market_of([:size(:small), :size(:large), :neighborhood(:heights)]).home_count == 2
  expect market_of([:size(:large), :home_type(:condo)]).home_count == 0
}

test "the median is based on the starting quarter, or else on the first with a sale" {
  expect market_of([], start: 1).base_price() == 660
  expect market_of([], start: 9).base_price() == 160
  expect market_of([:neighborhood(:wharf)]).base_price() is none
}

test "another start is only suggested if it would give more quarters a value" {
  expect market_of([], start: 9).better_start() == 0
  expect market_of([], start: 1).better_start() is none
  expect market_of([:size(:small)], start: 9).better_start() is none
}
