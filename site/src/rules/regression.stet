// The repeat-sales regression of Bailey, Muth and Nourse. It gives each quarter a log price, so
// that the differences between quarters come as close as they can to the pairs' log growths.
import ./calendar { Quarter, quarter_count }
import ./matrix { Matrix }
import ./pairs { Pair }

// `logs` is zero at the start, and means nothing for a quarter that no pair has a sale in.
// `scatter` is none if the pairs are so few that they're all fitted exactly.
pub type Regression { logs: List<F64>, inverse: Matrix, scatter: Scatter? }

// How far one home typically strays from the fit, and how many spare pairs that's judged by.
data Scatter { variance: F64, spare_pairs: Int }

// `growth` is the later price as a multiple of the earlier one.
pub data Estimate { growth: F64, range: Range? }
  where if range is some(bounds) { bounds.low <= growth <= bounds.high }

// The growths between which the true one lies, 19 times in 20.
pub data Range { low: F64, high: F64 }

pub fn Range.has(self, growth: F64) -> Bool { @low <= growth <= @high }

// Every pair has to be chained to `start`, or the equations have no single answer.
pub fn Regression.new(pairs: [Pair], start: Quarter) -> Regression {
  proved require every pair in pairs { not pair.is_renovated }

  var matrix = Matrix.zero(quarter_count), totals = List.filled(quarter_count, 0.0)
  for pair in pairs {
    (from, to, log_growth) = (pair.from(), pair.to(), pair.growth().ln())
    matrix.add(from, from, 1.0)
    matrix.add(to, to, 1.0)
    matrix.add(from, to, -1.0)
    matrix.add(to, from, -1.0)
    totals[from] -= log_growth
    totals[to] += log_growth
  }

  // The pairs only fix differences. One more equation sets the start's log price to zero, and
  // likewise that of each quarter which has no equation at all.
  var unknowns = 0
  for quarter in 0..quarter_count {
    is_pinned = quarter == start or matrix.at(quarter, quarter) == 0.0
    if is_pinned { matrix.add(quarter, quarter, 1.0) } else { unknowns += 1 }
  }

  inverse = matrix.inverse()
  logs = inverse.times(totals)
  Regression { scatter: scatter_of(pairs, logs, pairs.size - unknowns), logs, inverse }
}

fn scatter_of(pairs: [Pair], logs: [F64], spare_pairs: Int) -> Scatter? {
  if spare_pairs <= 0 { return none }
  squares = pairs.sum(pair => (pair.growth().ln() - (logs[pair.to()] - logs[pair.from()])).powi(2))
  Scatter { variance: squares / F64(spare_pairs), spare_pairs }
}

// With `is_one_home`, the range also allows for a single home straying from the rest.
pub fn Regression.estimate(self, from: Quarter, to: Quarter, is_one_home: Bool) -> Estimate {
  log_growth = @logs[to] - @logs[from]
  spread = @response(from, to, to) - @response(from, to, from) + if is_one_home { 1.0 } else { 0.0 }
  range = @scatter.map(scatter => {
    margin = t_value(scatter.spare_pairs) * (scatter.variance * spread).sqrt()
    Range { low: (log_growth - margin).exp(), high: (log_growth + margin).exp() }
  })

  Estimate { growth: log_growth.exp(), range }
}

// The estimated log growth between two quarters is the sum of each pair's log growth times this.
pub fn Regression.weight(self, pair: Pair, from: Quarter, to: Quarter) -> F64 {
  @response(from, to, pair.to()) - @response(from, to, pair.from())
}

// How much the estimated log growth rises with the log price of a paired sale in `quarter`.
fn Regression.response(self, from: Quarter, to: Quarter, quarter: Quarter) -> F64 {
  @inverse.at(to, quarter) - @inverse.at(from, quarter)
}

// Student's t for a 95% range. The formula is within 0.5% from five degrees of freedom on.
table t_value(freedom: Int) -> F64 {
  1    => 12.71
  2    => 4.3
  3    => 3.18
  4    => 2.78
  else => 1.96 + 2.4 / F64(freedom) + 3.0 / F64(freedom).powi(2)
}
