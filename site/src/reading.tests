// Ways for the page tests to read the page. The figures that those tests expect can be worked out
// again from the town's raw sales by model/figures.tests, which shares no arithmetic with the page.
import test_tabs { BrowserTab, css }

// One percentage in an element's style, such as its "top".
pub fn style_percent(tab: BrowserTab, selector: Str, property: Str) -> F64 {
  style = tab.attribute(css(selector), "style") else panic("no style")
  (_, some(rest)) = style.cut_text("{property}:") else panic("no such property")
  rest.cut('%').0.trim().to_float() else panic("not a percentage")
}

// Reads a height on the main chart against the labels of its axis, as a person would.
pub fn level_at(tab: BrowserTab, y: F64) -> Text {
  labels = tab.texts(css(".gridline .level")).filter_map(label => label.to_float())
  (low, high) = (labels[0], labels[labels.size - 1])
  (high - (high - low) * y / 100.0).to_fixed(1)
}

// `series` is "median" or "index".
pub fn plotted(tab: BrowserTab, series: Str, quarter: Str) -> Text {
  selector = ".dot.{series}[data-quarter='{quarter}']"
  if tab.count(css(selector)) == 0 { return "none" }
  level_at(tab, style_percent(tab, selector, "top"))
}

// The level of each point of one of the main chart's paths.
pub fn path_levels(tab: BrowserTab, selector: Str) -> List<Text> {
  path = tab.attribute(css(selector), "d") else panic("no path")
  points = path.replace("M", "L").replace("Z", "")
  points.split('L')
    .list()
    .filter_map(point => point.cut(' ').1?.to_float())
    .map(y => level_at(tab, y))
}

pub fn tally(tab: BrowserTab) -> Text { tab.texts(css(".tally dd")).join(" ") }

pub fn headline(tab: BrowserTab) -> Text { tab.texts(css(".headline h2 span")).join(" ") }

// Each row's cells, with a bar between them.
pub fn table_rows(tab: BrowserTab, selector: Str) -> List<Text> {
  column_count = tab.count(css("{selector} thead th"))
  cells = tab.texts(css("{selector} tbody :is(td, th)"))
  cells.chunks(column_count).list().map(row => row.join(" | "))
}

// A path has one shape for each brick, or for each quarter of the ribbon.
pub fn shapes(tab: BrowserTab, selector: Str) -> List<Text> {
  path = tab.attribute(css(selector), "d") else panic("no path")
  path.split('M').list().filter(shape => not shape.is_empty()).map(shape => Text(shape))
}
