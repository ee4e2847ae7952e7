import ../rules/pairs { pairs_of }
import ../rules/price_index { PriceIndex }

test "each home has its own address, and its place in the list as its id" {
  homes = make_homes()
  expect Set.of(homes.map(home => home.address)).size == homes.size
  for i, home in homes { expect home.id == i }
}

test "no home has two sales on record in one month, so a correction can mean only one" {
  for home in make_homes() {
    expect Set.of(home.history.sales.map(sale => sale.month)).size == home.history.sales.size
  }
}

// The sales are made up, so here the right answer is known. Some of the Wharf's quarters have only
// about 25 pairs, and chance alone puts those 3% out, so it's held to its own ranges instead.
test "each neighborhood's index finds the true prices, and its ranges are honest" {
  homes = make_homes()
  var tried = 0, in_range = 0
  for neighborhood in Neighborhood.all {
    start = if neighborhood == :wharf { wharf_opens } else { 0 }
    pairs = homes.filter(home => home.neighborhood == neighborhood).flat_map(pairs_of)
    index = PriceIndex(pairs, start)
    for quarter in start + 1..quarter_count {
      truth = true_level(neighborhood, quarter) / true_level(neighborhood, start)
      estimate = index.change(start, quarter) else panic("no value")
      range = estimate.range else panic("no range")
      error = (estimate.growth / truth - 1.0).abs()
      expect error < 0.03 or neighborhood == :wharf
      expect error < 2.0 * (range.high / estimate.growth - 1.0)
      tried += 1
      if range.low <= truth <= range.high { in_range += 1 }
    }
  }

  expect 90 <= 100 * in_range / tried <= 99
}
