import ../rules/pairs { pairs_of }
import ../rules/price_index { PriceIndex }

test "each home has its own address, and its place in the list as its id" {
  homes = make_homes()
  expect Set.of(homes.map(home => home.address)).size == homes.size
  for i, home in homes { expect home.id == i }
}

// The sales are made up, so here the right answer is known.
test "each neighborhood's index finds the true prices to within 3%" {
  homes = make_homes()
  for neighborhood in Neighborhood.all {
    start = if neighborhood == :wharf { wharf_opens } else { 0 }
    pairs = homes.filter(home => home.neighborhood == neighborhood).flat_map(pairs_of)
    index = PriceIndex(pairs, start)
    for quarter in start..quarter_count {
      truth = 100.0 * true_level(neighborhood, quarter) / true_level(neighborhood, start)
      level = index.level(quarter) else panic("no value")
      expect (level / truth - 1.0).abs() < 0.03
    }
  }
}
