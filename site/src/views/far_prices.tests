// The drawings and the headline, with the highest and lowest prices that can be entered.
import test_tabs { BoundingBox, BrowserTab, css, open_tab }
import ../driving { open_file, open_home }
import ../reading { overflowing, shapes, style_percent }

with test_tabs

fn with_lines(query: Str, lines: [Text]) -> BrowserTab {
  tab = open_tab("/?{query}")
  said = open_file(tab, "address,entry,year,month,price\n{lines.join("\n")}")
  expect said[0].starts_with("Added") and said[0].ends_with("Skipped 0.")
  tab
}

fn labels(tab: BrowserTab, selector: Str) -> Text { tab.texts(css(selector)).join(" ") }

const both_ends: List<Text> = [
  "8 Weaver Row,sale,2026,11,10000000",
  "1 Spindle Way,sale,2025,11,10000",
]

test "the histograms keep their shape, and have a brick for every sale" {
  (lines, axis) = each(
    (both_ends[..1].map(it => it), "$100k $200k $500k $1m $2m $5m $10m"),
    (both_ends, "$10k $100k $1m $10m"),
  )
  tab = with_lines("", lines)
  expect labels(tab, ".histograms .axis span") == axis
  bricks =
    [1, 2, 3, 4, 5, 6].flat_map(i => shapes(tab, ".histogram:nth-child(2) path:nth-child({i})"))
  columns = Set.of(bricks.map(brick => Text(brick.cut(' ').0)))
  expect bricks.size == 310 and columns.size > 15 and columns.has("98.53")
  expect tab.has_text(css(".histograms"), "log scale")
    and not tab.has_text(css(".chart"), "log scale")
}

// The axis covers two decades from $200k, and $416,000 is 0.318 of one above that.
test "a home's chart keeps its other sales apart" {
  tab = with_lines("", ["20 Spindle Way,sale,2025,6,10000000"])
  open_home(tab, "20 Spindle Way")
  expect labels(tab, ".home-chart .level") == "$200k $500k $1m $2m $5m $10m $20m"
  expect style_percent(tab, ".dot.sale:nth-last-child(2)", "top").to_fixed(1) == "84.1"
  expect tab.has_text(css(".home-chart"), "log scale")
}

// Each home's price leaps a thousandfold in one of the Wharf's empty quarters. One more pair
// contradicts them, so the ranges run to hundreds of digits. The renovations cut them off from
// the recorded sales.
fn ladder() -> List<Text> {
  var lines = List<Text>()
  for step in 0..13 {
    for (quarter, price) in [(step, 10_000), (step + 1, 10_000_000)] {
      lines.push("{step + 1} Anchor Quay,sale,{2019 + quarter / 4},{quarter % 4 * 3 + 1},{price}")
    }

    lines.push("{step + 1} Anchor Quay,renovation,2022,7,")
  }

  lines + [
    "20 Anchor Quay,sale,2019,1,10000000",
    "20 Anchor Quay,sale,2020,10,10000",
    "20 Anchor Quay,renovation,2022,7,",
  ]
}

const thin: List<Text> = [
  "16 Summit Drive,correction,2025,9,10000000",
  "16 Summit Drive,sale,2026,11,10000",
]

fn are_apart(boxes: [BoundingBox], width: Int) -> Bool {
  shown = boxes.filter(box => box.width > 0.0)
  for i, box in shown {
    if box.x < 0.0 or box.x + box.width > F64(width) { return false }
    if shown[..i].any(other => other.overlaps(box)) { return false }
  }

  true
}

test "whatever the prices, every label is on the screen and clear of the others" {
  set_time_limit(120s)
  (query, lines, address) = each(
    ("from=2025Q4&to=2026Q4", both_ends, "8 Weaver Row"),
    ("homes=heights-medium-townhouse&from=2025Q3&to=2026Q4", thin, "16 Summit Drive"),
    ("homes=wharf&from=2019Q2&to=2022Q2", ladder(), "1 Anchor Quay"),
  )
  tab = with_lines(query, lines)
  for width in [320, 390, 1008, 1280] {
    tab.resize(width, 800)
    parts = ["html", ".panel", ".headline", ".figures > *"]
    expect overflowing(tab, parts) == []
    expect are_apart(tab.bounding_boxes(css(".overview .gridline span")), width)
    expect are_apart(tab.bounding_boxes(css(".histograms .axis span")), width)
  }

  open_home(tab, address)
  tab.resize(320, 800)
  expect are_apart(tab.bounding_boxes(css(".home-chart .level")), 320)
  expect overflowing(tab, [".home"]) == []
  expect ["NaN", "inf", "Infinity"].all(word => not tab.has_text(css("body"), word))
}

test "a figure of many digits is shortened, and a range that's off the chart is said to be" {
  tab = with_lines("homes=wharf&from=2020Q4&to=2022Q2", ladder())
  expect tab.texts(css(".headline .index")) == ["The same homes rose 1e20%."]
  expect tab.texts(css(".figures dd"))[1] == "100.0 → 1e20"
  expect tab.has_text(css(".overview .legend"), "The range goes off the chart.")
}

test "renovations that are close together share a label" {
  tab = with_lines(
    "",
    ["2021,12", "2019,7", "2026,12"].map(it => Text("20 Spindle Way,renovation,{it},")),
  )
  open_home(tab, "20 Spindle Way")
  tab.resize(320, 800)
  expect tab.count(css(".renovation")) == 4 and tab.count(css(".renovation span")) == 3
  expect are_apart(tab.bounding_boxes(css(".renovation span")), 320)
}
