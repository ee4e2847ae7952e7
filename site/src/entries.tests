// Keeping entries through a reload, in several tabs, when storage is full, and from an earlier
// version. unreadable.tests has those that can't be read.
import json
import test_tabs { css, open_tab }
import ./driving { download, enter, open_file, open_home, open_sheet }
import ./reading { entry_addresses, key_figures, tally }

with test_tabs

pub const unsaved = "Your entries couldn't be saved in this browser, so your latest changes will be lost when this page closes or reloads."

test "entries outlast a reload and reach other tabs, but not another browser" {
  (tab, other) = (open_tab("/"), open_tab("/"))
  open_home(tab, "8 Weaver Row")
  enter(tab, "Sale", "Mar 2021", price: "268000")
  expect tally(other).starts_with("5,070 9,123 ")
  tab.reload()
  expect tally(tab).starts_with("5,070 9,123 ")
  expect tally(open_tab(tab.address(), browser: "friend")).starts_with("5,070 9,122 ")
}

test "two tabs with the same sheet open keep each other's entries, and can't both fill a month" {
  tabs = [open_tab("/"), open_tab("/")]
  for tab in tabs { open_home(tab, "8 Weaver Row") }
  tabs[1].type("Price", "half typed")
  enter(tabs[0], "Sale", "Mar 2021", price: "268000")
  expect tabs[1].value("Price") == "half typed"
  enter(tabs[1], "Sale", "Mar 2021", price: "286000")
  expect tabs[1].is_visible("This home already has a sale in Mar 2021.")
  enter(tabs[1], "Sale", "Nov 2026", price: "371000")
  for tab in tabs { expect tally(tab).starts_with("5,070 9,124 4,631 ") }
}

// The saved text of one entry. By default, that's a sale of 8 Weaver Row in Mar 2021.
pub fn saved_sale(
  home_id: Int = 456,
  kind: Str = "sale",
  month: Int = 26,
  price: Int? = 268_000,
) -> Text {
  json.fill(`{"prices":[[{"home_id":?,"kind":?,"month":?},?]]}`, home_id, kind, month, price)
}

test "an entry is held against another tab's, even before this one has heard of it" {
  tab = open_sheet("8 Weaver Row")
  tab.store(:unsent, "entries", saved_sale(), is_heard: false)
  enter(tab, "Sale", "Mar 2021", price: "286000")
  expect tab.is_visible("This home already has a sale in Mar 2021.")
  enter(tab, "Sale", "Nov 2026", price: "371000")
  expect tally(tab).starts_with("5,070 9,124 4,631 ")
}

test "an entry that can't be saved still counts, and the page says so until one is" {
  tab = open_sheet("8 Weaver Row")
  tab.set_storage_full(true)
  enter(tab, "Sale", "Mar 2021", price: "268000")
  expect tab.has_text(css(".home"), unsaved) and tally(tab).starts_with("5,070 9,123 ")
  tab.set_storage_full(false)
  enter(tab, "Sale", "Nov 2026", price: "371000")
  expect not tab.has_text(css(".home"), unsaved)
  tab.reload()
  expect tally(tab).starts_with("5,070 9,124 ")
}

test "a tab that failed to save can't once another has, but a download rescues its entries" {
  (tab, other) = (open_sheet("8 Weaver Row"), open_sheet("5 Ridge Road"))
  tab.set_storage_full(true)
  enter(tab, "Sale", "Mar 2021", price: "$268,000")
  tab.set_storage_full(false)
  enter(other, "Renovation", "Jan 2021")
  enter(tab, "Sale", "Nov 2026", price: "$371,000")
  expect tab.has_text(css(".home"), unsaved)
  tab.click("Close")
  expect download(tab) == ["8 Weaver Row,sale,2021,3,268000", "8 Weaver Row,sale,2026,11,371000"]

  rescued = tab.downloads()[0].body
  tab.reload()
  expect entry_addresses(tab) == ["5 Ridge Road"]
  expect open_file(tab, rescued) == ["Added 2 entries. Skipped 0."]
  expect tally(tab).starts_with("5,070 9,124 ")
}

// The page wrote these, and showed the figures below, before a sale could be set aside.
const old_saved = `{"prices":[[{"home_id":518,"kind":"sale","month":77},440000],[{"home_id":511,"kind":"correction","month":95},34450],[{"home_id":432,"kind":"renovation","month":63},null]]}`
const old_download = "address,entry,year,month,price\r\n20 Spindle Way,sale,2025,6,440000\r\n19 Weaver Row,correction,2026,12,34450\r\n3 Dye Street,renovation,2024,4,\r\n"

test "entries that an earlier version saved or downloaded give the same figures" {
  tab = open_tab("/?homes=millside")
  if each(true, false) {
    tab.store(:unsent, "entries", old_saved)
    tab.reload()
  } else {
    expect open_file(tab, old_download) == ["Added 3 entries. Skipped 0."]
  }

  expect tally(tab) == "1,100 1,973 1,018 936 75 7 0"
  expect key_figures(tab)
    == ["$339,000 → $360,000", "138.6 → 134.6", "−6.4% to +0.8%", "+9.1 points"]
  expect tab.texts(css(".includes")) == ["Includes 3 of your entries. 1 price needs checking."]
}
