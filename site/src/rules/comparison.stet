// Compares the median's change over a period with the index's, and says what that shows.
import ./calendar { all_quarters }
import ./market { Market }
import ./period { Period }
import ./regression { Estimate, Range }

// A change under `flat` counts as none. Two growths agree if neither is `close` times the other,
// and a range whose top is over `vague` times its bottom settles little.
const flat = 0.02
const close = 1.03
const vague = 1.1

// The page prints any growth between these as "0.0%".
const unchanged = Range { low: 0.9995, high: 1.0005 }

// `median` is the median's growth. Either is none if it's missing at an end of the period.
pub data Comparison { period: Period, median: F64?, index: Estimate? }
  where if median is some(growth) { growth > 0.0 }

pub table Verdict | is_divergence: Bool {
  no_sales        | false
  no_index        | false
  too_few_pairs   | false
  agree           | false
  unclear         | true
  only_mix        | true
  hidden          | true
  opposite        | true
  overstated      | true
  understated     | true
}

pub fn compare(market: Market, period: Period) -> Comparison {
  claim result.period == period
  claim identical(result.median, market.median_growth(period.from, period.to))
  claim identical(result.index, market.index.change(period.from, period.to))

  Comparison {
    period,
    median: market.median_growth(period.from, period.to),
    index: market.index.change(period.from, period.to),
  }
}

pub fn Comparison.verdict(self) -> Verdict {
  // The page says that a figure is missing just when it is.
  claim (result is :no_sales) == (@median is none)
  claim (result is :no_index) == (@median is not none and @index is none)
  claim if @median is not none and @index is some(estimate) and estimate.range is none {
    result is :too_few_pairs
  }

  // Any other verdict fits the figures.
  claim if @median is some(median) and @index is some(estimate) and estimate.range is some(range) {
    is_borne_out(result, median, estimate.growth, range)
  }

  // Nobody is told to go by a median that didn't take a direction which the index is sure of.
  claim if result is :agree and @median is some(median) and @index?.range is some(range) {
    (range.low <= 1.0005 or median > 1.0005) and (range.high >= 0.9995 or median < 0.9995)
  }

  median = @median else return :no_sales
  estimate = @index else return :no_index
  range = estimate.range else return :too_few_pairs
  index = estimate.growth
  is_vague = range.high > range.low * vague
  (rose, fell) = (range.low > unchanged.high, range.high < unchanged.low)

  is_near = (median < index * close and index < median * close) or range.has(median)
  is_astray = (rose and median <= unchanged.high) or (fell and median >= unchanged.low)
  if is_near and not is_astray {
    return if is_vague { :too_few_pairs } else { :agree }
  }

  (median_move, index_move) = ((median - 1.0).abs(), (index - 1.0).abs())
  is_opposite = (median < 1.0) != (index < 1.0)
  if (rose or fell) and median_move < flat and median_move < index_move { return :hidden }
  if not is_vague and index_move < flat and (is_opposite or index_move < median_move / 4.0) {
    return :only_mix
  }

  if not rose and not fell { return :unclear }
  if is_opposite { return :opposite }
  if (median > index) == rose { :overstated } else { :understated }
}

// What the figures have to be for each verdict's words to be true. It has its own numbers, so that
// a slip in the thresholds above can't get past it.
spec fn is_borne_out(verdict: Verdict, median: F64, index: F64, range: Range) -> Bool {
  rose = range.low > 1.0005
  fell = range.high < 0.9995
  is_wide = range.high > range.low * 1.1
  is_near = (median < index * 1.03 and index < median * 1.03) or range.low <= median <= range.high
  is_astray = (rose and median <= 1.0005) or (fell and median >= 0.9995)
  if verdict.is_divergence == (is_near and not is_astray) { return false }

  match verdict {
    :no_sales | :no_index => false
    :too_few_pairs => is_wide
    :agree => not is_wide
    :unclear => not rose and not fell
    :only_mix => not is_wide and (index - 1.0).abs() < 0.02
    :hidden => (rose or fell) and (median - 1.0).abs() < min(0.02, (index - 1.0).abs())
    :opposite => (rose and median < 1.0) or (fell and median > 1.0)
    :overstated => (rose and median > range.high) or (fell and median < range.low)
    :understated => (rose and 1.0 < median < range.low) or (fell and range.high < median < 1.0)
  }
}

// How many percentage points the median ran ahead of the index.
pub fn Comparison.gap(self) -> F64? { 100.0 * (try @median - (try @index).growth) }

// The three periods of up to a year in which the two lines part most, in order of time. They may
// share an end, but don't overlap.
pub fn divergences(market: Market) -> List<Comparison> {
  var candidates = List<Comparison>()
  for to in all_quarters {
    for from in max(to - 4, 0)..to {
      comparison = compare(market, Period { from, to })
      if comparison.verdict().is_divergence { candidates.push(comparison) }
    }
  }

  candidates.sort_by(it => -(it.gap() else panic("a divergence has both figures")).abs())
  var found = List<Comparison>()
  for candidate in candidates {
    is_new = found.all(other => not other.period.overlaps(candidate.period))
    if is_new and found.size < 3 { found.push(candidate) }
  }

  found.sorted_by(it => it.period.from)
}
