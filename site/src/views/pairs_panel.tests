import test_tabs { BrowserTab, css, open_tab, role }
import ../driving { choose_period }
import ../reading { table_rows }
import ../rules/homes { HomeSize, Neighborhood }
import ../rules/market { Market }
import ../rules/samples { all_periods }
import ../rules/selection { Group, Selection }
import ../town/town { make_homes }

with test_tabs

fn counts(tab: BrowserTab) -> Text { tab.texts(css(".pairs [role=tab] b")).join(" ") }

fn first_row(tab: BrowserTab) -> Text { table_rows(tab, ".pair-rows")[0] }

fn open_shelf(tab: BrowserTab, position: Int) {
  tab.click(css(".pairs [role=tab]:nth-child({position})"))
}

test "the pairs that weigh most come first" {
  tab = open_tab("/")
  expect counts(tab) == "1,105 3,217 81 3"
  expect tab.has_text(css(".pairs"), "They carry 88% of the estimate's weight")
  expect first_row(tab)
    == "68 Ropewalk The Wharf · Condo · 1–2 beds | $268,500 Oct 2025 | $257,000 Oct 2026 | −4.3% | +0.6% | 0.35%"
  open_shelf(tab, 2)
  expect tab.has_text(
    css(".pairs"),
    "help to tie its quarters together. They carry 12% of the weight",
  )
}

test "pairs with no weight are listed, but aren't said to help" {
  tab = open_tab("/?homes=heights-condo&from=2025Q1&to=2026Q2")
  open_shelf(tab, 2)
  expect first_row(tab).starts_with("117 Summit Drive")
  expect tab.texts(css(".toolbar p"))
    == ["These lie before or after the period, and carry next to none of the weight."]
}

test "renovated pairs are counted and listed apart" {
  tab = open_tab("/")
  tab.type("Search these pairs", "123 Linden Walk")
  expect not tab.has_text(css(".pair-rows"), "$835,500")
  open_shelf(tab, 3)
  expect first_row(tab)
    == "123 Linden Walk Elm Park · Detached · 4+ beds | $453,500 Mar 2019 | $835,500 Dec 2026 | +84.2% | +38.2% | Renovated"
}

test "the list follows the period and the selection, from its first page" {
  tab = open_tab("/")
  tab.click("Next page")
  choose_period(tab, "2022 Q1", "2023 Q1")
  expect counts(tab) == "2,592 1,730 210 7" and first_row(tab).starts_with("155 Depot Road")
  choose_period(tab, "2025 Q4", "2026 Q4")
  tab.click(role(:button, "The Heights"))
  expect counts(tab) == "197 415 14 0" and first_row(tab).ends_with("−2.2% | −5.3% | 1.64%")
}

test "the pairs can be sorted and searched" {
  tab = open_tab("/")
  tab.click(role(:button, "Change"))
  expect first_row(tab).starts_with("62 Ridge Road") and first_row(tab).contains("−13.9%")
  tab.type("Search these pairs", "millside")
  expect table_rows(tab, ".pair-rows").all(row => row.contains("Millside"))
}

test "a comma after an address makes no difference to the search, which keeps it from page to page" {
  tab = open_tab("/")
  tab.type("Search these pairs", "Weaver Row Millside")
  tab.click("Next page")
  rows = table_rows(tab, ".pair-rows")
  tab.type("Search these pairs", "Weaver Row, Millside")
  expect table_rows(tab, ".pair-rows") != rows
  tab.click("Next page")
  expect table_rows(tab, ".pair-rows") == rows and rows.size == 10
  expect tab.value("Search these pairs") == "Weaver Row, Millside"
}

test "with no estimate, the period's pairs are all unusable" {
  tab = open_tab("/")
  tab.click(role(:button, "The Wharf"))
  expect counts(tab) == "0 0 0 82"
  expect tab.has_text(css(".pairs"), "The index has no estimate for this period")
  open_shelf(tab, 4)
  expect first_row(tab).ends_with("none | Not chained")
}

test "a list is said to carry weight just when some would be printed, in every period of thin markets" {
  set_time_limit(120s)
  homes = make_homes()
  var seen = Set<Bool>()
  for neighborhood in Neighborhood.all {
    for size in HomeSize.all {
      groups: List<Group> = [:neighborhood(neighborhood), :size(size), :home_type(:condo)]
      market = Market(homes, Selection { groups }, 0)
      for period in all_periods {
        for shelf in [Shelf.inside, Shelf.outside] {
          found = exhibits(shelf, market, period)
          if found.is_empty() { continue }
          (words, has_weight) = (describe(shelf, found), found.sum(it => it.influence) >= 0.005)
          expect words.contains("next to none") != has_weight and not words.contains(" 0%")
          expect words.contains("help") == (shelf is :outside and has_weight)
          seen.add(has_weight)
        }
      }
    }
  }

  expect seen.size == 2
}

// A line is 21 pixels. The priciest homes have the longest figures.
test "on a phone a pair takes four lines, with each of its figures in the clear" {
  set_time_limit(120s)
  tab = open_tab("/?from=2023Q1&to=2026Q4")
  open_shelf(tab, each(1..=4))
  for _ in 0..2 { tab.click(role(:button, "Sold for")) }
  on_desktop = table_rows(tab, ".pair-rows")
  tab.resize(390, 800)
  expect on_desktop.size == 10 and table_rows(tab, ".pair-rows") == on_desktop
  for position in 1..=10 {
    row = ".pair-rows tbody tr:nth-child({position})"
    parts = tab.bounding_boxes(css("{row} :is(.link, .swatch, td + td)"))
    (top, bottom) = (parts[0].y, parts[3].y + parts[3].height)
    expect parts.size == 7 and bottom - top <= 4.0 * 21.0
    expect tab.bounding_box(css(row)).height < 110.0
    for part in parts {
      expect 0.0 < part.height <= 22.0 and part.x >= 0.0 and part.x + part.width <= 390.0
    }

    // The swatch's box is the whole of its line, so it's left out.
    for i, figure in parts[2..] {
      expect not figure.overlaps(parts[0]) and parts[2..2 + i].all(it => not it.overlaps(figure))
    }
  }
}
