// What "Search your entries" finds.
import test_tabs { BrowserTab, css, open_tab }
import ../driving { open_file }
import ../reading { entry_addresses, table_rows }

with test_tabs

const three_entries = """
  address,entry,year,month,price
  8 Weaver Row,sale,2021,3,268000
  5 Ridge Road,renovation,2021,1,
  19 Weaver Row,correction,2026,12,34450
  """

// The addresses of the rows that are found, with the latest entry's first.
fn found(tab: BrowserTab, search: Str) -> List<Text> {
  tab.type("Search your entries", search)
  entry_addresses(tab)
}

test "an entry is found by its neighborhood and its old price, and with a comma after its address" {
  tab = open_tab("/")
  expect open_file(tab, three_entries) == ["Added 3 entries. Skipped 0."]
  expect found(tab, "Millside") == ["19 Weaver Row", "8 Weaver Row"]
  expect found(tab, "heights") == ["5 Ridge Road"]
  for search in ["8 Weaver Row, Millside", "Mar 2021"] {
    expect found(tab, search) == ["8 Weaver Row"]
  }

  for search in ["344,500", "34,450"] { expect found(tab, search) == ["19 Weaver Row"] }
  expect found(tab, "Northgate") == [] and tab.has_text(css(".entries"), "No results")
}

test "a correction is only found as a price to check while its sale isn't set aside" {
  tab = open_tab("/")
  _ = open_file(
    tab,
    "address,entry,year,month,price\n19 Weaver Row,correction,2026,12,34450\n19 Weaver Row,set aside,2026,12,",
  )
  expect found(tab, "check") == []
  tab.type("Search your entries", "set aside")
  expect table_rows(tab, ".entry-rows") == ["19 Weaver Row Millside | Set aside in Dec 2026 |  | "]

  tab.click("Remove the set-aside of 19 Weaver Row in Dec 2026")
  tab.type("Search your entries", "check")
  expect table_rows(tab, ".entry-rows") == [
    "19 Weaver Row Millside | Correction in Dec 2026 | $34,450 was $344,500 Check this price | ",
  ]
}

// There's an entry of each kind, and a price to check, each for a home of its own.
fn with_every_kind() -> BrowserTab {
  tab = open_tab("/")
  expect open_file(tab, "{three_entries}\n135 Elm Avenue,set aside,2026,9,")
    == ["Added 4 entries. Skipped 0."]
  tab
}

test "a row is found by each word that it shows, and by all of them together" {
  set_time_limit(120s)
  tab = with_every_kind()
  addresses = entry_addresses(tab)
  rows = table_rows(tab, ".entry-rows").map(row => row.replace("|", ""))
  for i, row in rows {
    expect found(tab, row) == [addresses[i]]
    for word in row.words() { expect found(tab, word).has(addresses[i]) }
  }
}

test "a comma after an address makes no difference, however it's spaced and whatever follows" {
  set_time_limit(120s)
  tab = with_every_kind()
  for rest in ["", "Millside", "Sale", "$268,000", "Millside, Mar 2021, 268,000"] {
    for comma in [", ", ",", " , "] {
      search = "8 Weaver Row{comma}{rest}"
      expect found(tab, search) == ["8 Weaver Row"] and tab.value("Search your entries") == search
    }
  }
}

test "a comma in a number still counts" {
  tab = with_every_kind()
  for search in ["8,000", ",000", "268,"] { expect found(tab, search) == ["8 Weaver Row"] }
  expect found(tab, "2,021") == ["5 Ridge Road", "8 Weaver Row"]
  expect found(tab, "450,34") == []
}

test "Clear filters empties the search, and gives it the focus" {
  tab = with_every_kind()
  expect found(tab, "8 Weaver Row, Northgate") == []
  tab.click("Clear filters")
  expect tab.value("Search your entries") == "" and tab.is_focused("Search your entries")
  expect tab.count(css(".entry-rows .link")) == 4
}
