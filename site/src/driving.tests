// Ways for the page tests to work the page's controls. reading.tests reads what it then shows.
import test_tabs { BrowserTab, becomes_true, css, open_tab, role }

pub fn type_address(tab: BrowserTab, typed: Str) { tab.type("Is this house worth more?", typed) }

// Opens a home's sheet, in place of any that's open.
pub fn open_home(tab: BrowserTab, address: Str) {
  if tab.count(css(".home")) > 0 { tab.click("Close") }
  type_address(tab, address)
  tab.press("enter")
}

// Opens a new tab, and a home's sheet in it. `query` is as in the page's address.
pub fn open_sheet(address: Str, query: Str = "", browser: Str = "tab") -> BrowserTab {
  tab = open_tab("/?{query}", browser: browser)
  open_home(tab, address)
  tab
}

// Makes an entry on the sheet that's open. `month` is such as "Mar 2021".
pub fn enter(tab: BrowserTab, kind: Str, month: Str, price: Str = "") {
  tab.type(role(:field, "Entry"), kind)
  tab.type(role(:field, "Month"), month[..3])
  tab.type("Year", month[4..])
  if kind is "Sale" | "Correction" { tab.type(role(:field, "Price"), price) }
  tab.click("Add entry")
}

// Returns what the page says of the file.
pub fn open_file(tab: BrowserTab, contents: [u8]) -> List<Text> {
  tab.add_file("entries.csv", "text/csv", contents)
  tab.type("Open a file", "entries.csv")
  expect becomes_true(10s, () => tab.count(css(".outcome p")) > 0)
  tab.texts(css(".outcome :is(p, li)"))
}

// Clicks "Download", and returns the file's lines after its header.
pub fn download(tab: BrowserTab) -> List<Text> {
  tab.click("Download")
  file = tab.downloads().last() else panic("nothing was downloaded")
  file.text().lines()[1..].map(line => Text(line))
}

pub fn choose_period(tab: BrowserTab, from: Str, to: Str) {
  tab.type("From", from)
  tab.type("To", to)
}

// How far across the main chart the middle of a quarter is. 2019 Q1 is quarter 0.
pub fn across(tab: BrowserTab, quarter: Int) -> F64 {
  tab.bounding_box(css(".brush-layer")).width * (F64(quarter) + 0.5) / 32.0
}

pub fn point(tab: BrowserTab, quarter: Int) {
  tab.point_at(css(".brush-layer"), across(tab, quarter), 100.0)
}

pub fn drag(tab: BrowserTab, from: Int, to: Int) {
  point(tab, from)
  tab.pointer_down()
  point(tab, to)
  tab.pointer_up()
}
