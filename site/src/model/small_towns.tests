// Compares the rules with the plain model on small random towns, where gaps and ties are common.
import random { Rng }
import ../rules/calendar { Month, Quarter, all_quarters }
import ../rules/evidence { Shelf, exhibits }
import ../rules/homes { History, Home, HomeSize, HomeType, Neighborhood, Price, Sale }
import ../rules/market { Market }
import ../rules/mix { segments, shifts }
import ../rules/period { Period }
import ../rules/regression { Estimate }
import ../rules/selection { Facet, Selection }
import ../rules/valuation { value }
import ./plain { Fit, middle, prices_of, resales_of, unrenovated_prices_of }

// Everything happens in these few quarters, so that pairs often share one.
const busy: List<Quarter> = [0, 1, 2, 15, 30, 31]

fn any_quarter(edit rng: Rng) -> Quarter { busy[rng.below(busy.size)] }

fn any_month(edit rng: Rng) -> Month { Month(any_quarter(edit rng) * 3 + rng.below(3)) }

fn any_period(edit rng: Rng) -> Period {
  first = rng.below(busy.size - 1)
  Period { from: busy[first], to: busy[first + 1 + rng.below(busy.size - 1 - first)] }
}

fn any_town(edit rng: Rng) -> List<Home> {
  List.filled_by(rng.below(25), id => {
    sales = List.filled_by(rng.below(5), _ => {
      Sale { month: any_month(edit rng), price: Price(100 + rng.below(100)) }
    })

    set_aside = List.filled_by(rng.below(4) / 3, _ => any_month(edit rng))
    Home {
      id,
      address: "{id} Test Street",
      neighborhood: Neighborhood.all[rng.below(2)],
      size: HomeSize.all[rng.below(3)],
      home_type: HomeType.all[rng.below(3)],
      history: History(
        sales,
        List.filled_by(rng.below(4) / 2 + rng.below(6) / 5, _ => any_month(edit rng)),
        set_aside: set_aside.filter(month => sales.all(sale => sale.month != month)),
      ),
    }
  })
}

fn is_same(found: F64?, wanted: F64?) -> Bool {
  if found is some(a) and wanted is some(b) { return (a - b).abs() <= 1e-9 * max(1.0, b) }
  found is none and wanted is none
}

fn expect_estimate(found: Estimate?, fit: Fit, from: Int, to: Int, is_one_home: Bool) {
  range = fit.range(from, to, is_one_home: is_one_home)
  expect is_same(found?.growth, fit.growth(from, to))
  expect is_same(found?.range?.low, range?.0) and is_same(found?.range?.high, range?.1)

  // The claims on a verdict and on an outlook rest on this.
  if found is some(estimate) and estimate.range is some(bounds) {
    expect bounds.low <= estimate.growth <= bounds.high
  }
}

test "the index, its ranges and its counts agree with the model" (seed: u32) {
  var rng = random.new(seed)
  (homes, start) = (any_town(edit rng), any_quarter(edit rng))
  market = Market(homes, Selection {}, start)
  fit = Fit(resales_of(homes), start)

  expect market.sale_count() == prices_of(homes, 0, 31).size
  for to in all_quarters {
    expect is_same(market.index.level(to), fit.growth(start, to).map(it => 100.0 * it))
    expect market.pairs_at(to) == fit.used.count(it => it.from == to or it.to == to)
    for from in busy {
      expect_estimate(market.index.change(from, to), fit, from, to, false)
    }
  }
}

test "the median without renovated homes agrees with the model" (seed: u32) {
  var rng = random.new(seed)
  town = any_town(edit rng)
  market = Market(town, Selection { groups: [:size(:small), :size(:large)] }, 0)
  homes = town.filter(home => home.size != :medium)
  for quarter in busy {
    expect market.unrenovated_median(quarter).map(it => Int(it))
      == middle(unrenovated_prices_of(homes, quarter))
  }
}

test "each listed pair has the model's weight and index change" (seed: u32) {
  var rng = random.new(seed)
  (homes, start, period) = (any_town(edit rng), any_quarter(edit rng), any_period(edit rng))
  market = Market(homes, Selection {}, start)
  fit = Fit(resales_of(homes), start)
  influences = fit.influences(period.from, period.to)

  for exhibit in Shelf.all.flat_map(shelf => exhibits(shelf, market, period)) {
    pair = exhibit.pair
    place = fit.used.find_where(it => {
      (it.home_id, it.bought, it.sold) == (pair.home_id, pair.bought, pair.sold)
    })

    expect is_same(exhibit.influence, place.map(it => influences[it]) else 0.0)
    expect is_same(exhibit.index_growth, fit.growth(pair.from(), pair.to()))
  }
}

test "each group's shares, price and index agree with the model" (seed: u32, facet: Facet) {
  var rng = random.new(seed)
  (town, start, period) = (any_town(edit rng), any_quarter(edit rng), any_period(edit rng))
  market = Market(town, Selection { groups: [:size(:small), :size(:large)] }, start)
  homes = town.filter(home => home.size != :medium)
  (from, to) = (period.from, period.to)

  for shift in shifts(market, segments(market, town, facet), period) {
    members = homes.filter(home => shift.group.has(home))
    shares = [from, to].map(
      it => F64(prices_of(members, it, it).size) / F64(prices_of(homes, it, it).size)
    )
    expect (shift.before, shift.after) == (shares[0], shares[1])
    expect shift.typical_price.map(it => Int(it)) == middle(prices_of(members, from, to))
    expect is_same(shift.growth, Fit(resales_of(members), start).growth(from, to))
  }
}

test "each home's worth and its range agree with the model" (seed: u32) {
  var rng = random.new(seed)
  homes = any_town(edit rng)
  for home in homes.filter(home => home.id < 4) {
    valuation = value(home, homes) else continue
    start = valuation.sale.month / 3
    fit = Fit(resales_of(homes.filter(it => it.neighborhood == home.neighborhood)), start)
    for to in busy {
      expect_estimate(valuation.growth_by(to), fit, start, to, true)
    }
  }
}
