// The geometry of the charts. Every position is a percentage of its chart's width or height.
import ../rules/calendar { Quarter, quarter_count }
import ./wording { brief, thousands }

// Each quarter has a column, and its points are drawn in the middle of that.
pub const column_width = 100.0 / F64(quarter_count)

pub fn x_of(quarter: Quarter) -> F64 { (F64(quarter) + 0.5) * column_width }

// `across` is 0 at the chart's left edge and 1 at its right. A drag can go beyond either.
pub fn quarter_at(across: F64) -> Quarter {
  Quarter((across * F64(quarter_count)).floor().to_int_clamped(0, quarter_count - 1))
}

// An axis that begins and ends on a tick. On a log scale, equal distances are equal multiples.
pub type Scale { pub readonly ticks: List<F64>, pub readonly is_log: Bool = false }

// `finest` is the smallest step that the axis may have.
pub fn Scale.around(values: [F64], finest: F64) -> Scale {
  (least, most) = extremes(values)
  step = round_step(max((most - least) / 6.0, finest))
  (low, high) = (((least / step).ceil() - 1.0) * step, ((most / step).floor() + 1.0) * step)
  count = ((high - low) / step).round().to_int_clamped(0, 100)
  Scale { ticks: List.filled_by(count + 1, i => low + F64(i) * step) }
}

// On an even scale, a value that's over this many times another would flatten all the rest.
const far = 10.0

// Like `around`, but it's a log scale if anything is far from the rest. `bounds` are the ends of
// the values' ranges, which can be 0 or infinite, so one that's far beyond every value is left out.
pub fn Scale.fitting(values: [F64], finest: F64, bounds: [F64] = []) -> Scale {
  (lowest, highest) = extremes(values + bounds)
  if highest <= far * lowest { return Scale.around(values + bounds, finest) }
  (least, most) = extremes(values)
  Scale { ticks: log_ticks(max(lowest, least / far), min(highest, most * far)), is_log: true }
}

fn extremes(values: [F64]) -> (F64, F64) { (values.min() else 0.0, values.max() else 0.0) }

// Returns the first of 1, 2, 5, 10, 20 and so on that's at least `rough`.
fn round_step(rough: F64) -> F64 {
  power = F64(10).pow(rough.log10().floor())
  power * ([1.0, 2.0, 5.0].first_where(factor => factor * power >= rough) else 10.0)
}

// Powers of ten, with their doubles and halves too if there's room.
fn log_ticks(least: F64, most: F64) -> List<F64> {
  decades = (most / least).log10()
  digits: List<Int> = if decades <= 2.0 { [1, 2, 5] } else { [1] }
  stride = round_step(max(decades / 6.0, 1.0)).round().to_int_clamped()
  var ticks = List<F64>()
  var exponent = (least.log10().floor().to_int_clamped() - 1).floor_div(stride) * stride
  loop {
    for digit in digits {
      tick = F64.from_decimal(digit, exponent)
      if tick <= least { ticks.clear() }
      ticks.push(tick)
      if tick >= most { return ticks }
    }

    exponent += stride
  }
}

// How far along the axis a value is, where its last tick is at `length`.
pub fn Scale.along(self, value: F64, length: F64) -> F64 {
  (low, high) = (@ticks[0], @ticks[@ticks.size - 1])
  if @is_log { return length * (value / low).ln() / (high / low).ln() }
  length * (value - low) / (high - low)
}

pub fn Scale.y_of(self, value: F64) -> F64 { 100.0 - @along(value, 100.0) }

pub fn Scale.has(self, value: F64) -> Bool { @ticks[0] <= value <= @ticks[@ticks.size - 1] }

pub fn Scale.price_label(self, price: F64) -> Text {
  if @is_log { "${brief(price)}" } else { thousands(price) }
}

// An SVG path through a value for each quarter. It's broken wherever a value is missing, so that
// nothing is drawn for a quarter that has none.
pub fn line_through(values: [F64?], scale: Scale) -> Text {
  var path = ""
  for run in runs(values) {
    path.add("M{run.map(it => point(x_of(it.0), it.1, scale)).join("L")}")
  }

  path
}

// An SVG path round the space between two lines that have values in the same quarters. A quarter
// with no neighbor would have no width, so it gets a bar.
pub fn band_between(bounds: [(F64, F64)?], scale: Scale) -> Text {
  var path = ""
  for run in runs(bounds) {
    var posts = run.map(((quarter, ends)) => (x_of(quarter), ends))
    if posts.size == 1 {
      (x, ends) = posts[0]
      posts = [(x - column_width / 4.0, ends), (x + column_width / 4.0, ends)]
    }

    forth = posts.map(((x, (low, _))) => point(x, low, scale))
    back = posts.reversed().map(((x, (_, high))) => point(x, high, scale))
    path.add("M{(forth + back).join("L")}Z")
  }

  path
}

// Splits the values into stretches of neighboring quarters that all have one.
fn runs<T: Copy + Owned>(values: [T?]) -> List<List<(Quarter, T)>> {
  var found = List<List<(Quarter, T)>>()
  for quarter, maybe in values {
    value = maybe else continue
    if quarter == 0 or values[quarter - 1] is none { found.push([]) }
    found[found.size - 1].push((Quarter(quarter), value))
  }

  found
}

// A range that goes beyond the axis is cut off at the chart's edge.
fn point(x: F64, value: F64, scale: Scale) -> Text {
  "{x.to_fixed(2)} {scale.y_of(value).clamp(0.0, 100.0).to_fixed(2)}"
}
