import test_tabs { BrowserTab, css }
import ../driving { enter, open_sheet }
import ../reading { headline, plotted, record, tally, untouched }

with test_tabs

test "a home's first sale gives it a worth, and makes no pair" {
  tab = open_sheet("8 Weaver Row")
  enter(tab, "Sale", "Mar 2021", price: "$268,000")
  expect tab.is_visible("Very likely worth more than it last sold for.")
  expect tab.texts(css(".worth dd"))
    == ["$268,000", "Mar 2021", "$333k", "95% range $307k to $361k"]
  expect tally(tab) == "5,070 9,123 4,630 4,322 274 34 0"
  expect tab.is_visible("Added the sale in Mar 2021.") and tab.value("Price") == ""
}

test "a price may be typed as a spreadsheet shows it" {
  tab = open_sheet("8 Weaver Row")
  enter(tab, "Sale", "Mar 2021", price: "$268,000.00")
  expect tab.texts(css(".record strong")) == ["Sold for $268,000"]
}

test "a sale between two others makes two pairs of one" {
  tab = open_sheet("20 Spindle Way")
  enter(tab, "Sale", "Jun 2020", price: "300000")
  expect tab.texts(css(".record small")).filter(note => not note.is_empty()) == [
    "+6.4% since Feb 2019",
    "+38.3% since Jun 2020. Excluded for renovation.",
    "+0.2% since Oct 2022",
  ]
  expect tally(tab) == "5,070 9,123 4,631 4,323 274 34 0"
}

test "a sale in the month of a renovation has both of its pairs excluded" {
  tab = open_sheet("20 Spindle Way")
  enter(tab, "Sale", "Nov 2021", price: "300000")
  expect tab.count(css(".line.excluded")) == 2
  expect tally(tab) == "5,070 9,123 4,631 4,322 275 34 0"
}

test "a sale can chain a market to the start, and the quarters between still have no value" {
  tab = open_sheet("12 Tide Court", query: "homes=wharf")
  enter(tab, "Sale", "Feb 2019", price: "$190,000")
  tab.click("Close")
  expect tally(tab) == "420 700 280 277 0 3 0" and plotted(tab, "index", "2025 Q4") == "136.0"
  expect headline(tab).ends_with("The same homes fell 2.5%.")
  expect tab.count(css(".unchained")) == 13
  expect ["2019 Q2", "2022 Q2"].all(it => tab.count(css(".unchained[data-quarter='{it}']")) == 1)
}

const not_dollars = "A price has to be in whole dollars, such as $431,000."
const out_of_range = "A price has to be from $10,000 to $10,000,000."

const refused: List<(Text, Text, Text, Text)> = [
  ("Sale", "Sep 2024", "420000", "This home already has a sale in Sep 2024."),
  ("Renovation", "Nov 2021", "", "This home already has a renovation in Nov 2021."),
  (
    "Correction",
    "Sep 2024",
    "$416,000",
    "That's the price on record, so there's nothing to correct.",
  ),
  (
    "Correction",
    "Jun 2025",
    "420000",
    "The town's records have no sale of this home in Jun 2025 to correct.",
  ),
  ("Sale", "Jun 2025", "9,999", out_of_range),
  ("Sale", "Jun 2025", "10,000,001", out_of_range),
  ("Sale", "Jun 2025", "431000.50", not_dollars),
  ("Sale", "Jun 2025", "431k", not_dollars),
  ("Sale", "Jun 2025", "", "It needs a price."),
]

test "a refusal says why, keeps what was typed, and changes nothing" {
  tab = open_sheet("20 Spindle Way")
  before = record(tab)
  for (kind, month, price, reason) in refused {
    enter(tab, kind, month, price: price)
    expect tab.texts(css(".entry-form [role=alert]")) == [reason]
    expect tab.value("Entry") == kind.lower_ascii() and tab.value("Year") == month[4..]
    expect kind == "Renovation" or tab.value("Price") == price
    expect record(tab) == before and tally(tab) == untouched
  }

  // The price that's still in its field is no part of a renovation.
  tab.type("Price", "431k")
  enter(tab, "Renovation", "Sep 2024")
  expect tab.count(css(".entry-form [role=alert]")) == 0
  expect tally(tab) == "5,070 9,122 4,630 4,321 275 34 0"
}

fn refusal(tab: BrowserTab, kind: Str, month: Str, price: Str = "") -> Text {
  enter(tab, kind, month, price: price)
  tab.texts(css(".entry-form [role=alert]")).join(" ")
}

test "only a sale in the town's records can be set aside" {
  tab = open_sheet("8 Weaver Row")
  enter(tab, "Sale", "Mar 2021", price: "$268,000")
  for month in ["Mar 2021", "Apr 2021"] {
    expect refusal(tab, "Set aside", month)
      == "The town's records have no sale of this home in {month} to set aside. If you entered one, remove it instead."
  }

  expect tally(tab) == "5,070 9,123 4,630 4,322 274 34 0"
}

test "a sale is set aside with no price, and just once, and its month can't get another" {
  tab = open_sheet("19 Weaver Row")
  tab.type("Price", "431k")
  enter(tab, "Set aside", "Dec 2026")
  expect tab.is_visible("Added the set-aside in Dec 2026.") and tab.count(css(".fields input")) == 0
  expect refusal(tab, "Set aside", "Dec 2026")
    == "This home's sale in Dec 2026 is already set aside."
  expect refusal(tab, "Sale", "Dec 2026", price: "350000")
    == "This home already has a sale in Dec 2026."
  expect tally(tab) == "5,070 9,121 4,629 4,321 274 34 0"
}

test "an entry leaves the selection, the period, the start and the page's address as they were" {
  query = "homes=millside&from=2021Q1&to=2023Q1&start=2020Q1"
  tab = open_sheet("8 Weaver Row", query: query)
  enter(tab, "Sale", "Mar 2021", price: "268000")
  expect tab.address() == "/?{query}"
  expect tab.texts(css(".scope")) == ["2021 Q1 to 2023 Q1 · Millside"]
}
