import ./homes { Price }
import ./samples { renovated, resale }

fn levels(pairs: [Pair], start: Quarter = 0) -> List<Text> {
  index = PriceIndex(pairs, start)
  [0, 1, 2, 3].map(quarter => index.level(Quarter(quarter))?.to_fixed(2) else "none")
}

test "changes multiply along a chain" {
  pairs = [resale(0, 1, 100, 110), resale(1, 3, 500, 600)]
  expect levels(pairs) == ["100.00", "110.00", "none", "132.00"]
  expect levels(pairs, start: 3) == ["75.76", "83.33", "none", "100.00"]
}

test "pairs that disagree meet at their geometric mean, whatever their prices" {
  expect levels([resale(0, 1, 100, 100), resale(0, 1, 1000, 1440)])[1] == "120.00"
}

test "a disagreement round a loop is shared equally among its pairs" {
  pairs = [resale(0, 1), resale(1, 2), resale(0, 2, 1000, 1331)]
  expect levels(pairs) == ["100.00", "110.00", "121.00", "none"]
}

test "a starting quarter that no pair touches is alone" {
  expect levels([resale(1, 2), resale(2, 3)]) == ["100.00", "none", "none", "none"]
}

test "each pair has one role" {
  pairs = [resale(0, 1), renovated(0, 1), resale(1, 1), resale(2, 3), renovated(2, 2)]
  index = PriceIndex(pairs, 0)
  expect pairs.map(pair => index.role_of(pair))
    == [:used, :renovated, :same_quarter, :unchained, :renovated]
}

// The log growths are 0, ln 1.1 and 2 ln 1.1, so their mean and their deviation are both ln 1.1.
test "the range is Student's interval for a mean, or for one more home" {
  index = PriceIndex([resale(0, 1), resale(0, 1, 100, 110), resale(0, 1, 100, 121)], 0)
  market = index.change(0, 1)?.range else panic("no range")
  home = index.change(0, 1, is_one_home: true)?.range else panic("no range")
  expect market.low.is_near(F64(1.1).pow(1.0 - 4.3 / F64(3).sqrt()), 1e-9)
  expect market.high.is_near(F64(1.1).pow(1.0 + 4.3 / F64(3).sqrt()), 1e-9)
  expect home.high.is_near(F64(1.1).pow(1.0 + 4.3 * (4.0 / F64(3)).sqrt()), 1e-9)
}

test "a chain with no pair to spare has no range" {
  estimate = PriceIndex([resale(0, 1, 100, 110)], 0).change(0, 1) else panic("no estimate")
  expect estimate.range is none
}

// With only six quarters, generated pairs often share one.
type Early = Int where 0 <= it < 6
data Resale { a: Early, b: Early, first: Price, second: Price }

fn Resale.pair(self) -> Pair { resale(min(@a, @b), max(@a, @b), @first, @second) }

fn log_level(index: PriceIndex, quarter: Quarter) -> F64 {
  (index.level(quarter) else panic("a used pair's quarter has no value")).ln()
}

test "the fit is least squares: the errors at each quarter cancel" (
  resales: List<Resale>,
  start: Early,
) {
  pairs = resales.map(it => it.pair())
  index = PriceIndex(pairs, start)
  var errors = [0.0; 6]
  for pair in pairs {
    if not index.covers(pair.from()) { continue }
    error = pair.growth().ln() - (log_level(index, pair.to()) - log_level(index, pair.from()))
    errors[pair.to()] += error
    errors[pair.from()] -= error
  }

  expect index.level(start) == 100.0
  expect errors.all(error => error.abs() < 1e-8)
}

test "a renovated pair changes nothing" (resales: List<Resale>, extra: Resale, start: Early) {
  pairs = resales.map(it => it.pair())
  flip = renovated(min(extra.a, extra.b), max(extra.a, extra.b), extra.first, extra.second)
  expect PriceIndex([flip] + pairs, start) == PriceIndex(pairs, start)
}

test "the pairs' weights rebuild the estimate" (resales: List<Resale>, from: Early, to: Early) {
  pairs = resales.map(it => it.pair())
  index = PriceIndex(pairs, 0)
  estimate = index.change(from, to) else return
  rebuilt = pairs.sum(pair => (index.weight(pair, from, to) else 0.0) * pair.growth().ln())
  expect (rebuilt - estimate.growth.ln()).abs() < 1e-8
}
