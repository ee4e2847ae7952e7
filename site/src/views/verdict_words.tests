// Reads each verdict's sentence against the figures beside it, rounded as the page prints them.
import ../model/figures { View }
import ../rules/bookmark { Bookmark, Parameters }
import ../rules/comparison { Comparison, Verdict, compare }
import ../rules/market { Market }
import ../rules/samples { all_periods }
import ../rules/selection { Facet, Selection }
import ../town/town { make_homes }
import ./headline { explain, verdict_words }
import ./wording { percent_change }

fn printed(growth: F64) -> F64 {
  percent_change(growth).replace("−", "-").replace("%", "").to_float() else panic("not a number")
}

fn are_words_true(comparison: Comparison) -> Bool {
  words = explain(comparison.verdict())
  median = printed(comparison.median else return words.starts_with("Nothing sold"))
  estimate = comparison.index else return words.starts_with("No chain of pairs")
  range = estimate.range else return words.starts_with("There are too few pairs")
  (low, index, high) = (printed(range.low), printed(estimate.growth), printed(range.high))
  has_moved = low > 0.0 or high < 0.0
  is_same_way = median * index > 0.0

  if words.starts_with("Values") and not has_moved { return false }
  if words.contains("exaggerated") { return is_same_way and median.abs() > index.abs() }
  if words.contains("moved further") { return is_same_way and median.abs() < index.abs() }
  if words.contains("hid that") { return median.abs() <= min(2.0, index.abs()) }
  if words.contains("the wrong way") { return has_moved and median * index < 0.0 }
  if words.contains("hardly changed") { return index.abs() <= 2.0 and median != 0.0 }
  if words.contains("too few to say which way") { return not has_moved }
  if words.contains("too few pairs here") { return high - low >= 0.09 * (100.0 + low) }
  if (low > 0.0 and median <= 0.0) or (high < 0.0 and median >= 0.0) { return false }
  words.contains("roughly agree") and (median - index).abs() <= 0.05 * (100.0 + high)
}

test "every period's verdict fits its figures, for the town, each group and a thin market" {
  set_time_limit(120s)
  homes = make_homes()
  groups = Facet.all.flat_map(facet => facet.groups())
  thin = Selection { groups: [:neighborhood(:heights), :home_type(:townhouse)] }
  var seen = Set<Verdict>()
  for selection in [Selection {}, thin] + groups.map(group => Selection { groups: [group] }) {
    for start in [0, 14] {
      market = Market(homes, selection, start)
      comparisons = all_periods.map(period => compare(market, period))
      expect comparisons.filter(it => not are_words_true(it)) == []
      for comparison in comparisons { seen.add(comparison.verdict()) }
    }
  }

  expect Verdict.all.filter(verdict => not seen.has(verdict)) == []
}

// The last three have periods in which the median comes exactly two points nearer.
test "every period's verdict names renovation just as the plain model does" {
  set_time_limit(120s)
  homes = each(
    "",
    "wharf",
    "heights-condo",
    "northgate-medium-condo",
    "northgate-detached",
    "heights-medium",
    "large",
  )
  selection = Bookmark.read(Parameters { homes, from: "", to: "", start: "" }).selection
  (market, model) = (Market(make_homes(), selection, 0), View("homes={homes}"))
  for period in all_periods {
    expect verdict_words(market, period)
      == "{explain(compare(market, period).verdict())}{model.renovation(period.from, period.to)}"
  }
}
