import test_tabs { css, open_tab, role }
import ../driving { enter, open_home, open_sheet }
import ../reading { headline, includes, record, table_rows }

with test_tabs

test "the headline counts the selected homes' entries, and a sheet its neighborhood's" {
  tab = open_tab("/")
  expect includes(tab) == []
  open_home(tab, "8 Weaver Row")
  enter(tab, "Sale", "Mar 2021", price: "$268,000")
  expect record(tab) == ["Mar 2021 Sold for $268,000 Entered"]
  expect includes(tab) == ["Includes 1 of your entries."]

  tab.click("Close")
  tab.click(role(:button, "The Heights"))
  expect includes(tab) == []
  for (address, wanted) in [("20 Spindle Way", 1), ("1 Spindle Way", 1), ("5 Ridge Road", 0)] {
    open_home(tab, address)
    expect includes(tab, place: ".home") == List.filled(wanted, Text("Includes 1 of your entries."))
  }
}

test "a dropped zero is marked, and still counts" {
  tab = open_sheet("19 Weaver Row", query: "homes=millside")
  enter(tab, "Correction", "Dec 2026", price: "$34,450")
  expect record(tab).last()
    == "Dec 2026 Sold for $34,450 Corrected from $344,500 Check this price −89.6% since Dec 2025"
  expect headline(tab).ends_with("The same homes fell 2.9%.")
  expect includes(tab) == ["Includes 1 of your entries. 1 price needs checking."]

  open_home(tab, "20 Spindle Way")
  expect tab.texts(css(".worth .index b")) == ["$429k"]
  expect tab.is_visible("Too close to its last price to call.")
  expect includes(tab, place: ".home") == includes(tab)
}

test "a price of exactly half or double isn't marked, and one a dollar beyond is" {
  (price, count) = each(("165,999", 1), ("166,000", 0), ("664,000", 0), ("664,001", 1))
  tab = open_sheet("19 Weaver Row")
  enter(tab, "Correction", "Dec 2026", price: price)
  expect tab.count(css(".record .badge", text: "Check this price")) == count
}

test "a mark follows the sales next to it, and is never put on the town's own records" {
  tab = open_sheet("20 Spindle Way")
  enter(tab, "Sale", "Jun 2026", price: "450000")
  enter(tab, "Renovation", "Sep 2024")
  expect includes(tab) == ["Includes 2 of your entries."]
  enter(tab, "Sale", "Jun 2025", price: "$10,000,000")
  expect includes(tab) == ["Includes 3 of your entries. 2 prices need checking."]
  expect record(tab) == [
    "Feb 2019 Sold for $282,000",
    "Nov 2021 Renovated",
    "Oct 2022 Sold for $415,000 +47.2% since Feb 2019. Excluded for renovation.",
    "Sep 2024 Renovated Entered",
    "Sep 2024 Sold for $416,000 +0.2% since Oct 2022. Excluded for renovation.",
    "Jun 2025 Sold for $10,000,000 Entered Check this price +2303.8% since Sep 2024. Excluded for renovation.",
    "Jun 2026 Sold for $450,000 Entered Check this price −95.5% since Jun 2025",
  ]
}

test "a slip in a home's only price isn't marked, until there's a second to compare it with" {
  tab = open_sheet("12 Mill Lane")
  enter(tab, "Correction", "Dec 2026", price: "$29,100")
  expect not tab.has_text(css("body"), "Check this price")
  enter(tab, "Sale", "Mar 2021", price: "$230,000")
  expect record(tab).map(line => line.contains("Check this price")) == [true, true]
  expect includes(tab, place: ".home") == ["Includes 2 of your entries. 2 prices need checking."]
}

// $160,750 is under half of the $332,000 that's set aside, but not of the $321,000 before that.
test "a price next to a sale that's set aside is checked against the sale beyond that" {
  (price, count) = each(("160,750", 0), ("160,499", 1))
  tab = open_sheet("19 Weaver Row")
  enter(tab, "Set aside", "Dec 2025")
  enter(tab, "Correction", "Dec 2026", price: price)
  expect tab.count(css(".record .badge", text: "Check this price")) == count
}

test "the lists of pairs mark entered and corrected prices, and no others" {
  tab = open_sheet("19 Weaver Row")
  enter(tab, "Correction", "Dec 2026", price: "$34,450")
  enter(tab, "Sale", "Jun 2026", price: "340000")
  tab.click("Close")
  tab.type("Search these pairs", "19 Weaver Row Detached 3")
  rows = table_rows(tab, ".pair-rows").filter(row => row.starts_with("19 Weaver Row"))
  entered = "$340,000 Jun 2026 Entered Check this price"
  corrected = "$34,450 Dec 2026 Corrected from $344,500 Check this price"
  expect rows.count(row => row.contains("| $332,000 Dec 2025 | {entered} |")) == 1
  expect rows.count(row => row.contains("| {entered} | {corrected} |")) == 1
}
