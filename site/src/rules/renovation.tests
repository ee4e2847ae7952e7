import ./calendar { Month }
import ./homes { Home, Price }
import ./samples { home_with }
import ./selection { Selection }

// Two homes make an index that's all but flat over the first two quarters. Both may have been
// renovated before they sold, which leaves their pairs in it.
fn renovation_among(others: [Home], renovations: [Month] = []) -> Renovation? {
  steady = [999, 1001].map(price => home_with([(1, 1000), (3, Price(price))], renovations))
  renovation_behind(Market(steady + others, Selection {}, 0), Period { from: 0, to: 1 })
}

fn sold_in_may(price: Price, renovations: [Month] = []) -> List<Home> {
  List.filled(3, home_with([(4, price)], renovations))
}

test "a sale is renovated if the work was in its month or before, and not if it was after" {
  expect renovation_among(sold_in_may(1500, [0])) == some(:part_of_gap(1.0))
  expect renovation_among(sold_in_may(1500, [4])) == some(:part_of_gap(1.0))
  expect renovation_among(sold_in_may(1500, [5])) is none
}

test "exactly two points nearer is enough, however the floats round" {
  for price in 1100..1200 {
    others = sold_in_may(Price(price)) + sold_in_may(2000, [0])
    expect renovation_among(others + sold_in_may(Price(price + 20), [0])) is some(:part_of_gap(_))
    expect renovation_among(others + sold_in_may(Price(price + 19), [0])) is none
  }
}

test "an end with only renovated sales is named, and the later if both have" {
  expect renovation_among(sold_in_may(1500), renovations: [0]) == some(:every_sale_in(0))
  expect renovation_among(sold_in_may(1500, [0]), renovations: [0]) == some(:every_sale_in(1))
}

test "nothing is said of renovation if the two agree" {
  expect renovation_among([], renovations: [0]) is none
}
