// Ways for the page tests to read the page. The figures that those tests expect can be worked out
// again from the town's raw sales by model/figures.tests, which shares no arithmetic with the page.
import test_tabs { BrowserTab, css }

pub fn tally(tab: BrowserTab) -> Text { tab.texts(css(".tally dd")).join(" ") }

// The whole town's tally, with no entries.
pub const untouched = "5,070 9,122 4,630 4,322 274 34 0"

// The period as the headline names it, such as "2025 Q4 to 2026 Q4".
pub fn period(tab: BrowserTab) -> Text { tab.texts(css(".scope"))[0].cut_text(" · ").0 }

// The quarters that "From" and "To" are on, by their numbers, such as "27-31".
pub fn selected_ends(tab: BrowserTab) -> Text { "{tab.value("From")}-{tab.value("To")}" }

pub fn headline(tab: BrowserTab) -> Text { tab.texts(css(".headline h2 span")).join(" ") }

pub fn verdict(tab: BrowserTab) -> Text { tab.texts(css(".verdict")).join(" ") }

// The medians, the index, its range and the gap, which are under the headline.
pub fn key_figures(tab: BrowserTab) -> List<Text> { tab.texts(css(".figures dd")) }

// What the headline, or a sheet (".home"), says of the entries behind its figures.
pub fn includes(tab: BrowserTab, place: Str = ".headline") -> List<Text> {
  tab.texts(css("{place} .includes"))
}

// The lines of the record on the sheet that's open.
pub fn record(tab: BrowserTab) -> List<Text> { tab.texts(css(".record li")) }

// The addresses that "Your entries" lists, with the latest entry's first.
pub fn entry_addresses(tab: BrowserTab) -> List<Text> { tab.texts(css(".entry-rows .link")) }

// One percentage in an element's style, such as its "top".
pub fn style_percent(tab: BrowserTab, selector: Str, property: Str) -> F64 {
  style = tab.attribute(css(selector), "style") else panic("no style")
  (_, some(rest)) = style.cut_text("{property}:") else panic("no such property")
  rest.cut('%').0.trim().to_float() else panic("not a percentage")
}

// Reads a height on the main chart against the labels of its axis, as a person would.
pub fn level_at(tab: BrowserTab, y: F64) -> Text {
  labels = tab.texts(css(".gridline .level")).filter_map(label => label.to_float())
  (low, high) = (labels[0], labels[labels.size - 1])
  (high - (high - low) * y / 100.0).to_fixed(1)
}

// `series` is "median" or "index".
pub fn plotted(tab: BrowserTab, series: Str, quarter: Str) -> Text {
  selector = ".dot.{series}[data-quarter='{quarter}']"
  if tab.count(css(selector)) == 0 { return "none" }
  level_at(tab, style_percent(tab, selector, "top"))
}

// The level of each point of one of the main chart's paths.
pub fn path_levels(tab: BrowserTab, selector: Str) -> List<Text> {
  path = tab.attribute(css(selector), "d") else panic("no path")
  points = path.replace("M", "L").replace("Z", "")
  points.split('L')
    .list()
    .filter_map(point => point.cut(' ').1?.to_float())
    .map(y => level_at(tab, y))
}

// Each row's cells, with a bar between them.
pub fn table_rows(tab: BrowserTab, selector: Str) -> List<Text> {
  column_count = tab.count(css("{selector} thead th"))
  cells = tab.texts(css("{selector} tbody :is(td, th)"))
  cells.chunks(column_count).list().map(row => row.join(" | "))
}

// A path has one shape for each brick, or for each quarter of the ribbon.
pub fn shapes(tab: BrowserTab, selector: Str) -> List<Text> {
  path = tab.attribute(css(selector), "d") else panic("no path")
  path.split('M').list().filter(shape => not shape.is_empty()).map(shape => Text(shape))
}

// The selectors that match something which is wider than its place.
pub fn overflowing(tab: BrowserTab, selectors: [Str]) -> List<Text> {
  selectors.filter(it => tab.overflows_horizontally(css(it))).map(it => Text(it))
}
