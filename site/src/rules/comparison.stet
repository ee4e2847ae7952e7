// Compares the median's change over a period with the index's, and says what that shows.
import ./calendar { all_quarters }
import ./market { Market }
import ./period { Period }
import ./regression { Estimate }

// These three are in logs, which at this size are nearly fractions. A change under `flat` counts as
// none, two changes within `close` agree, and a range that's wider than `vague` settles little.
const flat = 0.02
const close = 0.03
const vague = 0.1

// `median` is the median's growth. Either is none if it's missing at an end of the period.
pub data Comparison { period: Period, median: F64?, index: Estimate? }

pub table Verdict | is_divergence: Bool {
  no_sales        | false
  no_index        | false
  too_few_pairs   | false
  agree           | false
  unclear         | true
  only_mix        | true
  hidden          | true
  opposite        | true
  overstated      | true
  understated     | true
}

pub fn compare(market: Market, period: Period) -> Comparison {
  Comparison {
    period,
    median: market.median_growth(period.from, period.to),
    index: market.index.change(period.from, period.to),
  }
}

pub fn Comparison.verdict(self) -> Verdict {
  // The page never says what homes are worth without an index value to go on.
  claim if @index is none { result is :no_sales | :no_index }

  median_growth = @median else return :no_sales
  estimate = @index else return :no_index
  range = estimate.range else return :too_few_pairs
  (median, index) = (median_growth.ln(), estimate.growth.ln())
  is_vague = (range.high / range.low).ln() > vague
  may_be_flat = range.has(1.0)

  if (median - index).abs() < close or range.has(median_growth) {
    return if is_vague { :too_few_pairs } else { :agree }
  }

  if is_vague and may_be_flat { return :unclear }
  if median.abs() < flat and median.abs() < index.abs() { return :hidden }
  if median * index < 0.0 {
    return if may_be_flat or index.abs() < flat { :only_mix } else { :opposite }
  }

  if index.abs() < flat and index.abs() < median.abs() / 4.0 { return :only_mix }
  if median.abs() > index.abs() { :overstated } else { :understated }
}

// How many percentage points the median ran ahead of the index.
pub fn Comparison.gap(self) -> F64? { 100.0 * (try @median - (try @index).growth) }

// The three periods of up to a year in which the two lines part most, in order of time. They may
// share an end, but don't overlap.
pub fn divergences(market: Market) -> List<Comparison> {
  var candidates = List<Comparison>()
  for to in all_quarters {
    for from in max(to - 4, 0)..to {
      comparison = compare(market, Period { from, to })
      if comparison.verdict().is_divergence { candidates.push(comparison) }
    }
  }

  candidates.sort_by(it => -(it.gap() else 0.0).abs())
  var found = List<Comparison>()
  for candidate in candidates {
    is_new = found.all(other => not other.period.overlaps(candidate.period))
    if is_new and found.size < 3 { found.push(candidate) }
  }

  found.sorted_by(it => it.period.from)
}
