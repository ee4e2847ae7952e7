// A slow, plain model of the page's arithmetic, written from the brief and the README. It takes
// only the raw records from the page's code. Don't share more, or one slip would change both.
import ../rules/homes { Home, Sale }

pub const quarters: List<Int> = List.filled_by(32, quarter => Int(quarter))

pub data Resale { home_id: Size, bought: Sale, sold: Sale, from: Int, to: Int, is_renovated: Bool }

pub fn Resale.growth(self) -> F64 { F64(@sold.price) / F64(@bought.price) }

pub fn resales_of(homes: [Home]) -> List<Resale> {
  var resales = List<Resale>()
  for home in homes {
    // A sale that's set aside takes its turn like any other, but has no price to pair.
    turns = home.history.sales.map(sale => (sale.month, some(sale)))
      + home.history.set_aside.map(month => (month, none))
    var previous: Sale? = none
    for (_, next) in turns.sorted_by(turn => turn.0) {
      if previous is some(bought) and next is some(sold) {
        resales.push(Resale {
          home_id: home.id,
          bought,
          sold,
          from: bought.month / 3,
          to: sold.month / 3,
          is_renovated: home.history.renovations.any(it => bought.month <= it and it <= sold.month),
        })
      }

      previous = next
    }
  }

  resales
}

// The prices of the sales from one quarter to another, including both.
pub fn prices_of(homes: [Home], from: Int, to: Int) -> List<Int> {
  var prices = List<Int>()
  for home in homes {
    for sale in home.history.sales {
      if from <= sale.month / 3 <= to { prices.push(sale.price) }
    }
  }

  prices
}

// The prices of a quarter's sales, but for those of homes that had been renovated by then.
pub fn unrenovated_prices_of(homes: [Home], quarter: Int) -> List<Int> {
  var prices = List<Int>()
  for home in homes {
    for sale in home.history.sales {
      if sale.month / 3 == quarter and home.history.renovations.all(it => it > sale.month) {
        prices.push(sale.price)
      }
    }
  }

  prices
}

pub fn middle(prices: [Int]) -> Int? {
  if prices.is_empty() { return none }
  sorted = prices.sorted()
  half = sorted.size / 2
  if sorted.size % 2 == 1 { sorted[half] } else { (sorted[half - 1] + sorted[half]) / 2 }
}

pub fn reached_from(start: Int, resales: [Resale]) -> Set<Int> {
  var reached = Set.of([start])
  loop {
    size = reached.size
    for resale in resales {
      if not resale.is_renovated and (reached.has(resale.from) or reached.has(resale.to)) {
        reached.add(resale.from)
        reached.add(resale.to)
      }
    }

    if reached.size == size { return reached }
  }
}

// The page inverts the normal equations. This goes another way, by Gram and Schmidt: it finds
// directions at right angles, each of which moves the quarters' log prices by `by_quarter`, and so
// the fitted pairs' log growths by `by_pair`. `amount` is how far the real growths lie along it.
data Direction { by_quarter: List<F64>, by_pair: List<F64>, amount: F64 }

pub type Fit {
  pub readonly reached: Set<Int>,
  pub readonly used: List<Resale>,
  directions: List<Direction>,
  squared_errors: F64,
}

pub fn Fit.new(resales: [Resale], start: Int) -> Fit {
  reached = reached_from(start, resales)
  used = resales.filter(it => not it.is_renovated and it.from != it.to and reached.has(it.to))
  var errors = used.map(it => it.growth().ln()), directions = List<Direction>()
  for moved in quarters.filter(quarter => quarter != start and reached.has(quarter)) {
    var by_quarter = quarters.map(quarter => if quarter == moved { 1.0 } else { 0.0 })
    var by_pair = used.map(it => by_quarter[it.to] - by_quarter[it.from])
    for other in directions {
      overlap = dot(by_pair, other.by_pair)
      add_times(edit by_quarter, -overlap, other.by_quarter)
      add_times(edit by_pair, -overlap, other.by_pair)
    }

    length = dot(by_pair, by_pair).sqrt()
    by_quarter = by_quarter.map(it => it / length)
    by_pair = by_pair.map(it => it / length)
    amount = dot(by_pair, errors)
    add_times(edit errors, -amount, by_pair)
    directions.push(Direction { by_quarter, by_pair, amount })
  }

  Fit { reached, used, directions, squared_errors: dot(errors, errors) }
}

fn dot(a: [F64], b: [F64]) -> F64 {
  var total = 0.0
  for i, value in a { total += value * b[i] }
  total
}

fn add_times(edit values: List<F64>, factor: F64, others: [F64]) {
  for i, other in others { values[i] += factor * other }
}

fn Direction.between(self, from: Int, to: Int) -> F64 { @by_quarter[to] - @by_quarter[from] }

pub fn Fit.growth(self, from: Int, to: Int) -> F64? {
  if not @reached.has(from) or not @reached.has(to) { return none }
  @directions.sum(it => it.amount * it.between(from, to)).exp()
}

// Each used pair's share of all the weight behind `growth(from, to)`.
pub fn Fit.influences(self, from: Int, to: Int) -> List<F64> {
  var weights = @used.map(_ => 0.0)
  for it in @directions { add_times(edit weights, it.between(from, to), it.by_pair) }
  total = weights.sum(weight => weight.abs())
  weights.map(weight => weight.abs() / total)
}

pub fn Fit.range(self, from: Int, to: Int, is_one_home: Bool = false) -> (F64, F64)? {
  growth = try @growth(from, to)
  spare = @used.size - @directions.size
  if spare == 0 { return none }
  spread = @directions.sum(it => it.between(from, to).powi(2)) + if is_one_home { 1.0 } else { 0.0 }
  factor = (student(spare) * (spread * @squared_errors / F64(spare)).sqrt()).exp()
  some((growth / factor, growth * factor))
}

// This rounds Student's t as the page does, so that their ranges can be compared to the last digit.
// regression.tests holds that rounding to the published table.
fn student(spare: Int) -> F64 {
  [12.71, 4.3, 3.18, 2.78].get(spare - 1) else (1.96 + (2.4 + 3.0 / F64(spare)) / F64(spare))
}
