import ./homes { Price }
import ./samples { home_with }

// Four neighbors sold for about 100 in the first quarter, and for about `price` in the last. So did
// a home in another neighborhood, which trebled.
fn street(price: Price) -> List<Home> {
  neighbors = [99, 100, 100, 101].map(first => home_with([(0, Price(first)), (95, price)]))
  neighbors + [Home { ..home_with([(0, 100), (95, 300)]), neighborhood: :heights }]
}

fn outlook(sold: Month, price_now: Price, renovations: [Month] = []) -> Outlook? {
  value(home_with([(sold, 500)], renovations), street(price_now))?.outlook()
}

test "the last price is carried forward by the neighborhood's index" {
  valuation = value(home_with([(1, 400), (2, 500)]), street(120)) else panic("no valuation")
  estimate = valuation.growth_by(last_quarter) else panic("no estimate")
  expect valuation.price_after(estimate.growth).to_fixed(0) == "600"
}

test "a home has gained or lost only if its whole range says so" {
  expect outlook(1, 120) == :more and outlook(1, 80) == :less
  expect outlook(1, 102) == :too_close
}

test "some homes can't be judged" {
  expect outlook(40, 120) == :no_index
  expect outlook(94, 120) == :just_sold
  expect outlook(1, 80, [2]) == :renovated and outlook(1, 80, [0]) == :less
  expect outlook(1, 80, [1]) == :renovated_at_sale and outlook(1, 80, [2, 1]) == :renovated
  expect value(home_with([]), street(120)) is none
}
