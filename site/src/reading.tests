// Ways for the page tests to read the page. The figures that those tests expect can be worked out
// again from the town's raw sales by model/figures.tests, which shares no arithmetic with the page.
import test_tabs { BrowserTab, becomes_true, css, role }

// One percentage in an element's style, such as its "top".
pub fn style_percent(tab: BrowserTab, selector: Str, property: Str) -> F64 {
  style = tab.attribute(css(selector), "style") else panic("no style")
  (_, some(rest)) = style.cut_text("{property}:") else panic("no such property")
  rest.cut('%').0.trim().to_float() else panic("not a percentage")
}

// Reads a height on the main chart against the labels of its axis, as a person would.
pub fn level_at(tab: BrowserTab, y: F64) -> Text {
  labels = tab.texts(css(".gridline .level")).filter_map(label => label.to_float())
  (low, high) = (labels[0], labels[labels.size - 1])
  (high - (high - low) * y / 100.0).to_fixed(1)
}

// `series` is "median" or "index".
pub fn plotted(tab: BrowserTab, series: Str, quarter: Str) -> Text {
  selector = ".dot.{series}[data-quarter='{quarter}']"
  if tab.count(css(selector)) == 0 { return "none" }
  level_at(tab, style_percent(tab, selector, "top"))
}

// The level of each point of one of the main chart's paths.
pub fn path_levels(tab: BrowserTab, selector: Str) -> List<Text> {
  path = tab.attribute(css(selector), "d") else panic("no path")
  points = path.replace("M", "L").replace("Z", "")
  points.split('L')
    .list()
    .filter_map(point => point.cut(' ').1?.to_float())
    .map(y => level_at(tab, y))
}

pub fn tally(tab: BrowserTab) -> Text { tab.texts(css(".tally dd")).join(" ") }

pub fn headline(tab: BrowserTab) -> Text { tab.texts(css(".headline h2 span")).join(" ") }

// Opens a home's sheet, in place of any that's open.
pub fn open_home(tab: BrowserTab, address: Str) {
  if tab.count(css(".home")) > 0 { tab.click("Close") }
  tab.type("Is this house worth more?", address)
  tab.press("enter")
}

// Makes an entry on the sheet that's open. `month` is such as "Mar 2021".
pub fn enter(tab: BrowserTab, kind: Str, month: Str, price: Str = "") {
  tab.type(role(:field, "Entry"), kind)
  tab.type(role(:field, "Month"), month[..3])
  tab.type("Year", month[4..])
  if kind is "Sale" | "Correction" { tab.type(role(:field, "Price"), price) }
  tab.click("Add entry")
}

// Returns what the page says of the file.
pub fn open_file(tab: BrowserTab, contents: [u8]) -> List<Text> {
  tab.add_file("entries.csv", "text/csv", contents)
  tab.type("Open a file", "entries.csv")
  expect becomes_true(10s, () => tab.count(css(".outcome p")) > 0)
  tab.texts(css(".outcome :is(p, li)"))
}

pub fn choose_period(tab: BrowserTab, from: Str, to: Str) {
  tab.type("From", from)
  tab.type("To", to)
}

// Each row's cells, with a bar between them.
pub fn table_rows(tab: BrowserTab, selector: Str) -> List<Text> {
  column_count = tab.count(css("{selector} thead th"))
  cells = tab.texts(css("{selector} tbody :is(td, th)"))
  cells.chunks(column_count).list().map(row => row.join(" | "))
}

// A path has one shape for each brick, or for each quarter of the ribbon.
pub fn shapes(tab: BrowserTab, selector: Str) -> List<Text> {
  path = tab.attribute(css(selector), "d") else panic("no path")
  path.split('M').list().filter(shape => not shape.is_empty()).map(shape => Text(shape))
}
