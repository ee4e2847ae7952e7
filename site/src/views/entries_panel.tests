import test_tabs { BrowserTab, css, open_tab, role }
import ../driving { enter, open_home, open_sheet }
import ../reading { headline, overflowing, record, table_rows, tally }

with test_tabs

fn rows(tab: BrowserTab) -> List<Text> { table_rows(tab, ".entry-rows") }

fn with_three_entries() -> BrowserTab {
  tab = open_sheet("8 Weaver Row")
  enter(tab, "Sale", "Mar 2021", price: "$268,000")
  open_home(tab, "19 Weaver Row")
  enter(tab, "Correction", "Dec 2026", price: "$34,450")
  open_home(tab, "12 Tide Court")
  enter(tab, "Renovation", "Apr 2019")
  tab.click("Close")
  tab
}

const three_rows: List<Text> = [
  "12 Tide Court The Wharf | Renovation in Apr 2019 |  | ",
  "19 Weaver Row Millside | Correction in Dec 2026 | $34,450 was $344,500 Check this price | ",
  "8 Weaver Row Millside | Sale in Mar 2021 | $268,000 | ",
]

test "the panel lists the latest entry first, whatever is selected, and after a reload" {
  tab = with_three_entries()
  expect rows(tab) == three_rows
  tab.click(role(:button, "The Heights"))
  tab.reload()
  expect rows(tab) == three_rows
  tab.visit("/?homes=wharf-detached")
  expect tab.is_visible("No home like that has sold") and rows(tab) == three_rows
  tab.type("Search your entries", "check")
  expect rows(tab) == [three_rows[1]]
}

test "an entry opens its home, and can be removed there or in the panel" {
  tab = with_three_entries()
  tab.click(css(".entries .link", text: "19 Weaver Row"))
  tab.click(css(".record button"))
  expect record(tab).last() == "Dec 2026 Sold for $344,500 +3.8% since Dec 2025"
  tab.click("Close")
  expect rows(tab) == [three_rows[0], three_rows[2]]
  tab.click("Remove the sale of 8 Weaver Row in Mar 2021")
  expect rows(tab) == [three_rows[0]] and tally(tab).starts_with("5,070 9,122 ")
}

test "a double click removes one entry, and not the one that takes its place" {
  tab = with_three_entries()
  tab.resize(1280, 3000)
  tab.double_click("Remove the renovation of 12 Tide Court in Apr 2019")
  expect rows(tab) == three_rows[1..]
}

test "a renovation can break the chain, and removing it puts everything back" {
  tab = open_tab("/?homes=heights-medium-townhouse")
  before = tab.screen()
  expect headline(tab).ends_with("The same homes fell 3.7%.") and tally(tab).ends_with(" 55 5 1 0")
  open_home(tab, "16 Summit Drive")
  enter(tab, "Renovation", "May 2022")
  tab.click("Close")
  expect headline(tab).ends_with("The index has no answer.") and tally(tab).ends_with(" 0 6 1 54")
  expect tab.value("Index starts in") == "0"
  tab.click("Remove the renovation of 16 Summit Drive in May 2022")
  expect tab.screen() == before
}

test "Remove all asks first, and other tabs follow" {
  (tab, other) = (with_three_entries(), open_tab("/"))
  tab.click("Remove all")
  tab.click("Cancel")
  expect rows(tab) == three_rows and rows(other) == three_rows
  tab.click("Remove all")
  tab.click("Remove them all")
  for it in [tab, other] {
    expect it.screen() == open_tab("/", browser: "friend").screen() and it.is_disabled("Remove all")
  }
}

test "the panel says when a removal couldn't be saved" {
  tab = with_three_entries()
  expect tab.count(css(".entries [role=alert]")) == 0
  tab.set_storage_full(true)
  tab.click("Remove the sale of 8 Weaver Row in Mar 2021")
  expect tab.has_text(css(".entries [role=alert]"), "couldn't be saved")
}

test "the panel, the marks and the sheet fit a phone" {
  set_time_limit(120s)
  tab = with_three_entries()
  tab.type("Search these pairs", "19 Weaver Row")
  tab.resize(each(320, 390), 700)
  parts = ["html", ".panel", ".headline", ".entry-rows", ".entry-rows td", ".pair-rows"]
  expect overflowing(tab, parts) == []
  tab.click(css(".entries .link", text: "19 Weaver Row"))
  expect overflowing(tab, [".home", ".record", ".fields"]) == []
}

test "the mark on a price to check stands clear of it" {
  tab = open_sheet("20 Spindle Way")
  enter(tab, "Sale", "Jun 2025", price: "$10,000,000")
  tab.click("Close")
  for width in [390, 1008, 1280] {
    tab.resize(width, 800)
    price = tab.bounding_box(css(".entry-rows .price"))
    expect tab.bounding_box(css(".entry-rows .badge")).x >= price.x + price.width + 3.0
  }
}
