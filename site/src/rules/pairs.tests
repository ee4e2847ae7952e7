import ./homes { Price }
import ./samples { home_with }

fn months_paired(home: Home) -> List<(Int, Int)> {
  pairs_of(home).map(pair => (Int(pair.bought.month), Int(pair.sold.month)))
}

fn marks(renovations: [Month]) -> List<Bool> {
  pairs_of(home_with([(10, 100), (20, 110), (30, 120)], renovations)).map(pair => pair.is_renovated)
}

test "a home needs two sales to make a pair" {
  expect pairs_of(home_with([])).is_empty()
  expect pairs_of(home_with([(4, 100)])).is_empty()
}

test "three sales make two pairs, whatever order they were recorded in" {
  expect months_paired(home_with([(30, 120), (10, 100), (20, 110)])) == [(10, 20), (20, 30)]
}

test "no pair reaches across a sale that's set aside" {
  sales: List<(Month, Price)> = [(10, 100), (20, 110), (30, 120)]
  expect months_paired(home_with(sales, aside: [15])) == [(20, 30)]
  expect months_paired(home_with(sales, aside: [29, 21])) == [(10, 20)]
  expect months_paired(home_with(sales, aside: [9, 31])) == [(10, 20), (20, 30)]
}

test "two sales in one month keep their order" {
  pairs = pairs_of(home_with([(9, 150), (5, 200), (5, 100)]))
  expect pairs.map(pair => pair.growth()) == [0.5, 1.5]
}

test "a renovation marks only the pair that spans it" {
  expect marks([15]) == [true, false]
  expect marks([25]) == [false, true]
  expect marks([9, 31]) == [false, false]
}

test "a renovation in the month of a sale marks the pairs on both sides" {
  expect marks([20]) == [true, true]
}
