// What "Search your entries" finds.
import test_tabs { BrowserTab, css, open_tab }
import ../reading { open_file }

with test_tabs

const three_entries = """
  address,entry,year,month,price
  8 Weaver Row,sale,2021,3,268000
  5 Ridge Road,renovation,2021,1,
  19 Weaver Row,correction,2026,12,34450
  """

// The addresses of the rows that are found, with the latest entry's first.
fn found(tab: BrowserTab, search: Str) -> List<Text> {
  tab.type("Search your entries", search)
  tab.texts(css(".entry-rows .link"))
}

test "an entry is found by its neighborhood and its old price, and with a comma after its address" {
  tab = open_tab("/")
  expect open_file(tab, three_entries) == ["Added 3 entries. Skipped 0."]
  expect found(tab, "Millside") == ["19 Weaver Row", "8 Weaver Row"]
  expect found(tab, "heights") == ["5 Ridge Road"]
  for search in ["8 Weaver Row, Millside", "Mar 2021"] {
    expect found(tab, search) == ["8 Weaver Row"]
  }

  for search in ["344,500", "34,450"] { expect found(tab, search) == ["19 Weaver Row"] }
  expect found(tab, "Northgate") == [] and tab.has_text(css(".entries"), "No results")
}
