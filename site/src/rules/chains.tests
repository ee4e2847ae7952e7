import ./samples { renovated, resale }

fn chained(pairs: [Pair], start: Quarter) -> List<Int> {
  reached = chained_quarters(pairs, start)
  List.filled_by(quarter_count, quarter => Int(quarter)).filter(quarter => reached[quarter])
}

test "with no pairs there's only the starting quarter" { expect chained([], 3) == [3] }

test "a chain can run backward in time" {
  expect chained([resale(2, 5), resale(0, 5), resale(2, 3)], 0) == [0, 2, 3, 5]
}

test "holding a home through a quarter doesn't connect that quarter" {
  expect chained([resale(0, 4), resale(1, 3)], 0) == [0, 4]
  expect chained([resale(0, 4), resale(1, 3)], 1) == [1, 3]
}

test "a renovated pair breaks the chain" {
  expect chained([resale(0, 1), renovated(1, 2), resale(2, 3)], 0) == [0, 1]
}
