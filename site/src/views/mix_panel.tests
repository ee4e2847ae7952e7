import test_tabs { css, open_tab, role }
import ../driving { choose_period }
import ../reading { shapes, style_percent, table_rows }
import ../rules/calendar { Quarter }
import ../rules/homes { Home }
import ../rules/market { Market }
import ../rules/mix { Segment, segments }
import ../rules/period { Period }
import ../rules/samples { all_periods, home_with }
import ../rules/selection { Selection }
import ../town/town { make_homes }

with test_tabs

test "the last year's sales moved to the pricier neighborhoods" {
  tab = open_tab("/")
  expect table_rows(tab, ".shifts") == [
    "The Wharf | $252k | 6% → 6% | no index",
    "Millside | $339k | 21% → 18% | +8.4%",
    "Northgate | $421k | 23% → 21% | +1.0%",
    "Old Town | $452k | 19% → 13% | +2.1%",
    "Elm Park | $628k | 15% → 22% | +0.6%",
    "The Heights | $826k | 16% → 21% | −5.3%",
  ]
  expect tab.is_visible(
    "Elm Park went from 15% to 22% of sales, while Old Town went from 19% to 13%."
  )
}

test "the mix follows the period and the chosen split, and its bars are to scale" {
  tab = open_tab("/")
  choose_period(tab, "2022 Q1", "2023 Q1")
  tab.click(role(:tab, "Property type"))
  expect table_rows(tab, ".shifts") == [
    "Condo | $253k | 26% → 47% | −0.2%",
    "Townhouse | $374k | 28% → 28% | +0.2%",
    "Detached | $573k | 47% → 25% | +1.7%",
  ]
  expect style_percent(tab, ".shares.tone-0 .after", "width") == 100.0
  expect style_percent(tab, ".shares.tone-0 .before", "width").to_fixed(0) == "55"
}

test "the mix is of the selected homes alone, split by a facet that can still vary" {
  tab = open_tab("/")
  tab.click(role(:button, "The Heights"))
  expect tab.texts(css(".shares span")) == ["14% → 8%", "39% → 44%", "48% → 48%"]
  tab.click(role(:tab, "Neighborhood"))
  expect tab.has_text(css(".mix"), "Every sale here is in one group")
}

test "shares that moved by under two points aren't made into a story" {
  tab = open_tab("/?from=2019Q1&to=2019Q4")
  tab.click(role(:tab, "Size"))
  expect tab.texts(css(".shares span")) == ["28% → 27%", "44% → 45%", "27% → 28%"]
  expect tab.is_visible("These shares of the sales hardly changed.")
}

// Detached homes go from 2 of 20 sales to 3 of 25.
test "a shift of exactly two points is named" {
  tab = open_tab("/?homes=millside-medium&from=2025Q2&to=2025Q3")
  tab.click(role(:tab, "Property type"))
  expect tab.texts(css(".summary"))
    == ["Detached went from 10% to 12% of sales, while Townhouse went from 70% to 68%."]
}

// Homes with 3 beds go from 109 of 254 sales to 97 of 237.
test "a shift of just under two points isn't named, though it rounds to two" {
  tab = open_tab("/?from=2021Q2&to=2026Q1")
  tab.click(role(:tab, "Size"))
  expect tab.texts(css(".shares span"))[1] == "43% → 41%"
  expect tab.texts(css(".summary")) == ["These shares of the sales hardly changed."]
}

test "one group's loss is told, even if the others shared out the gain" {
  tab = open_tab("/?from=2023Q3&to=2025Q3")
  expect tab.texts(css(".summary"))
    == ["Elm Park went from 19% to 20% of sales, while The Heights went from 15% to 9%."]
}

// This goes by the counts of sales, since floats can fall either side of an exact two points.
fn is_mix_steady(market: Market, split: [Segment], period: Period) -> Bool {
  (first, last) = (Int(market.deals[period.from].size), Int(market.deals[period.to].size))
  split.all(it => {
    (before, after) = (it.prices[period.from].size * last, it.prices[period.to].size * first)
    100 * (max(before, after) - min(before, after)) < 2 * first * last
  })
}

fn is_summary_true(market: Market, split: [Segment], period: Period) -> Bool {
  found = shifts(market, split, period)
  if found.is_empty() { return true }
  words = summarize(found)
  moves = found.map(shift => shift.after - shift.before)
  if found.size == 1 { return words.starts_with("Every sale here is in one group") }
  if is_mix_steady(market, split, period) { return words.contains("hardly changed") }

  (gain, some(loss)) = words.cut_text(" of sales, while ") else return false
  [(gain, moves.max()), (loss, moves.min())].all(((told, move)) => {
    found.any(it => {
      it.after - it.before == move
        and told.starts_with(
          "{it.group.label()} went from {percent(it.before)} to {percent(it.after)}"
        )
    })
  })
}

test "every summary names the biggest gain and loss, unless no share moved by two points" {
  set_time_limit(120s)
  homes = make_homes()
  groups = Facet.all.flat_map(facet => facet.groups())
  for selection in [Selection {}] + groups.map(group => Selection { groups: [group] }) {
    market = Market(homes, selection, 0)
    for facet in Facet.all {
      split = segments(market, homes, facet)
      expect all_periods.filter(period => not is_summary_true(market, split, period)) == []
    }
  }
}

// Each home sells once. The first `condos` are condos, and the last `fifths` fifths are detached.
fn sold_in(quarter: Quarter, total: Int, condos: Int, fifths: Int) -> List<Home> {
  detached = total * fifths / 5
  List.filled_by(total, i => Home {
    ..home_with([(quarter * 3, 100)]),
    home_type: if i >= total - detached {
      :detached
    } else if i < condos {
      :condo
    } else {
      :townhouse
    },
  })
}

// With these totals, a share can move by exactly two points from many places, or by just under.
test "the summary is true of any counts of sales, however their shares round" {
  set_time_limit(120s)
  (first, last) = each((20, 25), (25, 20), (50, 50), (50, 51))
  fifths = each(0..5)
  for before in 0..=first {
    for after in max(before * last / first - 2, 0)..=before * last / first + 2 {
      var homes = sold_in(0, first, before, fifths) + sold_in(1, last, after, fifths)
      for id in 0..homes.size { homes[id].id = id }
      market = Market(homes, Selection {}, 0)
      expect is_summary_true(market, segments(market, homes, :home_type), Period { from: 0, to: 1 })
    }
  }
}

test "a period with no sales at one end has no mix" {
  tab = open_tab("/")
  tab.click(role(:button, "The Wharf"))
  choose_period(tab, "2019 Q1", "2026 Q4")
  expect tab.has_text(css(".mix"), "There's no mix to compare") and tab.count(css(".shifts")) == 0
}

test "the histograms have a brick for each sale, and mark the median against their axis" {
  tab = open_tab("/")
  expect tab.texts(css(".histogram .title")) == ["2025 Q4 268 sales", "2026 Q4 309 sales"]
  expect shapes(tab, ".histogram:first-child .tone-4").size == 39
  expect shapes(tab, ".histogram:nth-child(2) .tone-4").size == 68
  expect tab.texts(css(".marker")) == ["Median $446k", "Median $524k"]
  expect tab.texts(css(".histograms .axis span")).join(" ")
    == "$0k $200k $400k $600k $800k $1m $1.2m $1.4m"
  expect style_percent(tab, ".histogram:nth-child(2) .marker", "left").to_fixed(1) == "37.4"
}

// In 2023 Q1, 163 of the 348 sales were condos, 98 were townhouses and 87 were detached.
test "the ribbon stacks each quarter's shares, with the cheapest at the bottom" {
  tab = open_tab("/")
  tab.click(role(:tab, "Property type"))
  expect shapes(tab, ".ribbon .tone-0")[16] == "50.09 100.0h2.94v-46.8h-2.94Z"
  expect shapes(tab, ".ribbon .tone-5")[16] == "50.09 25.0h2.94v-25.0h-2.94Z"
}
