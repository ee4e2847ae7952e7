// The verdict's words: first in chosen views of the page, and then in every period.
import test_tabs { css, open_tab }
import ../driving { choose_period, enter, open_home, open_sheet, point }
import ../model/figures { View }
import ../reading { headline, key_figures, verdict }
import ../rules/bookmark { Bookmark, Parameters }
import ../rules/comparison { Comparison }
import ../rules/samples { all_periods }
import ../rules/selection { Facet, Selection }
import ../town/town { make_homes }
import ./wording { percent_change }

with test_tabs

fn verdict_at(query: Str) -> Text { verdict(open_tab("/?{query}")) }

const hidden = "Values moved, but a change in which homes were selling hid that from the median."
const overstated = "Values did move, but a change in which homes were selling exaggerated it."
const without_them = "Renovated homes are part of the gap. Without them, the median"
const try_another = "in one of those two quarters. Try another period, or more homes."

test "in the last year, only the mix moved the median" {
  expect verdict_at("").contains("because different homes were selling")
}

test "in the boom, the two agree" {
  tab = open_tab("/")
  choose_period(tab, "2020 Q2", "2022 Q1")
  expect headline(tab) == "The median rose 24.2%. The same homes rose 21.3%."
  expect verdict(tab).contains("The two roughly agree")
}

test "a thin market can contradict the median without settling which way values went" {
  tab = open_tab("/")
  for group in ["The Heights", "Townhouse"] { tab.click(group) }
  expect headline(tab) == "The median fell 30.7%. The same homes fell 1.9%."
  expect verdict(tab).contains("too few to say which way values went")
}

test "a range that takes in no change isn't called a move" {
  tab = open_tab("/?homes=millside&from=2024Q4&to=2025Q2")
  expect headline(tab) == "The median rose 4.9%. The same homes rose 1.5%."
  expect key_figures(tab)[2] == "−0.1% to +3.0%"
  expect verdict(tab).contains("too few to say which way values went")
}

// The ranges are +1.3% to +3.1% and −3.6% to −0.4%, while the medians fell 0.6% and rose 0.9%.
test "a median that points away from the index's whole range isn't a fair guide" {
  expect verdict_at("from=2020Q2&to=2020Q3") == hidden
  expect verdict_at("homes=heights&from=2025Q1&to=2026Q3") == hidden
}

test "a median that held steady isn't a fair guide to homes that rose" {
  tab = open_tab("/?homes=detached&from=2024Q2&to=2024Q4")
  expect headline(tab).starts_with("The median held steady.")
  expect key_figures(tab)[2] == "+1.0% to +3.7%"
  expect verdict(tab) == "{hidden} {without_them} rose 2.3%."
}

test "the two can agree from either side of zero, if the range takes it in" {
  tab = open_tab("/?from=2022Q2&to=2023Q3")
  expect headline(tab) == "The median fell 1.1%. The same homes rose 0.5%."
  expect key_figures(tab)[2] == "−0.3% to +1.2%"
  expect verdict(tab).contains("The two roughly agree")
}

test "a gap that's partly renovation says so, and the figures still have every sale" {
  tab = open_tab("/?from=2020Q1&to=2025Q4")
  expect headline(tab) == "The median rose 40.3%. The same homes rose 31.5%."
  expect key_figures(tab)[3] == "+8.8 points"
  expect verdict(tab) == "{overstated} {without_them} rose 34.9%."
}

// Without them, the median is 2.04 points nearer, then 1.95 nearer, and then further off.
test "renovated homes are only named if the median is two points nearer without them" {
  expect verdict_at("from=2024Q1&to=2025Q4").ends_with("{without_them} rose 6.8%.")
  expect verdict_at("from=2021Q1&to=2024Q2") == overstated
  expect verdict_at("from=2025Q4&to=2026Q4").ends_with("values hardly changed.")
}

test "an end of the period that has only renovated sales is named" {
  tab = open_tab("/?homes=northgate-medium-condo&from=2019Q1&to=2023Q2")
  expect key_figures(tab)[0].ends_with("→ $475,000")
  expect verdict(tab) == "{overstated} Every home sold in 2023 Q2 had been renovated."
}

test "a quarter whose only sale is set aside had no market sales, and still counts none" {
  tab = open_sheet("135 Elm Avenue")
  enter(tab, "Set aside", "Sep 2026")
  tab.visit("/?homes=elm_park-small-condo&from=2025Q4&to=2026Q3")
  expect verdict(tab) == "Nothing sold at market {try_another}"
  expect tab.is_visible(
    "There's no mix to compare, since one end of this period had no market sales."
  )
  expect tab.has_text(css(".counts"), "2026 Q3 has 0 sales")
}

test "a sale that's set aside in another quarter doesn't change the words for no sales" {
  tab = open_sheet("219 Tollgate Way", query: "homes=northgate-large-condo")
  enter(tab, "Set aside", "Apr 2022")
  expect verdict(tab) == "Nothing sold {try_another}"
}

test "nothing sold at market if one end's sale is set aside, and the other end never had one" {
  tab = open_tab("/?homes=northgate-large-condo&from=2022Q2&to=2026Q4")
  expect verdict(tab) == "Nothing sold {try_another}"
  open_home(tab, "219 Tollgate Way")
  enter(tab, "Set aside", "Apr 2022")
  tab.click("Close")
  expect verdict(tab) == "Nothing sold at market {try_another}"
  expect tab.has_text(css(".mix"), "had no market sales.")
  point(tab, 13)
  expect tab.texts(css(".readout > *")) == ["2022 Q2", "No sales", "No index value"]
}

fn printed(growth: F64) -> F64 {
  percent_change(growth).replace("−", "-").replace("%", "").to_float() else panic("not a number")
}

// Reads the verdict's sentence against the figures beside it, rounded as the page prints them.
fn are_words_true(comparison: Comparison) -> Bool {
  words = explain(comparison.verdict(), :plain)
  median = printed(comparison.median else return words.starts_with("Nothing sold"))
  estimate = comparison.index else return words.starts_with("No chain of pairs")
  range = estimate.range else return words.starts_with("There are too few pairs")
  (low, index, high) = (printed(range.low), printed(estimate.growth), printed(range.high))
  has_moved = low > 0.0 or high < 0.0
  is_same_way = median * index > 0.0

  if words.starts_with("Values") and not has_moved { return false }
  if words.contains("exaggerated") { return is_same_way and median.abs() > index.abs() }
  if words.contains("moved further") { return is_same_way and median.abs() < index.abs() }
  if words.contains("hid that") { return median.abs() <= min(2.0, index.abs()) }
  if words.contains("the wrong way") { return has_moved and median * index < 0.0 }
  if words.contains("hardly changed") { return index.abs() <= 2.0 and median != 0.0 }
  if words.contains("too few to say which way") { return not has_moved }
  if words.contains("too few pairs here") { return high - low >= 0.09 * (100.0 + low) }
  if (low > 0.0 and median <= 0.0) or (high < 0.0 and median >= 0.0) { return false }
  words.contains("roughly agree") and (median - index).abs() <= 0.05 * (100.0 + high)
}

test "every period's verdict fits its figures, for the town, each group and a thin market" {
  set_time_limit(120s)
  homes = make_homes()
  groups = Facet.all.flat_map(facet => facet.groups())
  thin = Selection { groups: [:neighborhood(:heights), :home_type(:townhouse)] }
  var seen = Set<Verdict>()
  for selection in [Selection {}, thin] + groups.map(group => Selection { groups: [group] }) {
    for start in [0, 14] {
      market = Market(homes, selection, start)
      comparisons = all_periods.map(period => compare(market, period))
      expect comparisons.filter(it => not are_words_true(it)) == []
      for comparison in comparisons { seen.add(comparison.verdict()) }
    }
  }

  expect Verdict.all.filter(verdict => not seen.has(verdict)) == []
}

// The last three have periods in which the median comes exactly two points nearer.
test "every period's verdict names renovation just as the plain model does" {
  set_time_limit(120s)
  homes = each(
    "",
    "wharf",
    "heights-condo",
    "northgate-medium-condo",
    "northgate-detached",
    "heights-medium",
    "large",
  )
  selection = Bookmark.read(Parameters { homes, from: "", to: "", start: "" }).selection
  (market, model) = (Market(make_homes(), selection, 0), View("homes={homes}"))
  for period in all_periods {
    expect verdict_words(market, period)
      == "{explain(compare(market, period).verdict(), :plain)}{model.renovation(period.from, period.to)}"
  }
}
