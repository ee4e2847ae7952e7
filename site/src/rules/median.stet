import ./homes { Price }

// With an even number of prices, it's halfway between the middle two, rounded down.
pub fn median(prices: [Price]) -> Price? {
  claim (result is none) == prices.is_empty()

  claim if result is some(middle) {
    middle == (Int(prices.sorted()[(prices.size - 1) / 2]) + prices.sorted()[prices.size / 2]) / 2
  }

  // No more than half of the prices are below it, and no more than half are above it.
  claim if result is some(middle) {
    prices.count(price => price < middle) * 2 <= prices.size
      and prices.count(price => price > middle) * 2 <= prices.size
  }

  if prices.is_empty() { return none }
  sorted = prices.sorted()
  (low, high) = (sorted[(sorted.size - 1) / 2], sorted[sorted.size / 2])
  Price(low + (high - low) / 2)
}

expect median([]) is none
expect median([9, 1, 2]) == 2
expect median([100, 1, 7, 3]) == 5
