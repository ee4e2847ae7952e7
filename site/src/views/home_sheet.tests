import test_tabs { css, open_tab, role }
import ../driving { open_sheet, type_address }
import ../reading { record, style_percent }
import ../rules/samples { home_with }

with test_tabs

test "a home's last price is carried forward, and its record shows which pair was excluded" {
  tab = open_sheet("20 spindle")
  expect tab.is_visible("Very likely worth more than it last sold for.")
  expect tab.texts(css(".worth dd"))
    == ["$416,000", "Sep 2024", "$455k", "95% range $420k to $493k"]
  expect tab.has_text(css(".neighbors"), "Millside, which rose 8.4% from 2025 Q4 to 2026 Q4.")
  expect record(tab) == [
    "Feb 2019 Sold for $282,000",
    "Nov 2021 Renovated",
    "Oct 2022 Sold for $415,000 +47.2% since Feb 2019. Excluded for renovation.",
    "Sep 2024 Sold for $416,000 +0.2% since Oct 2022",
  ]
}

// The axis runs from $250k to $500k, and there are 96 months.
test "a home's chart has its sales, its renovation and its estimate where they belong" {
  tab = open_sheet("20 spindle")
  expect tab.texts(css(".home-chart .level")).join(" ") == "$250k $300k $350k $400k $450k $500k"
  expect style_percent(tab, ".dot.sale:last-child", "top").to_fixed(1) == "33.6"
  expect style_percent(tab, ".dot.sale:last-child", "left").to_fixed(1) == "71.4"
  expect style_percent(tab, ".renovation", "left").to_fixed(1) == "35.9"
  expect tab.count(css(".line.pair")) == 2 and tab.count(css(".line.excluded")) == 1
  ends = ["y1", "y2"].map(name => tab.attribute(css(".line.excluded"), name)?.to_float() else 0.0)
  expect ends.map(y => y.to_fixed(1)) == ["87.2", "34.0"]
  line = tab.attribute(css(".home-chart .line.index"), "d") else panic("no line")
  expect line.starts_with("M1.56 72.68L") and line.ends_with("L98.44 17.92")
}

test "a home that sold just before the median jumped hasn't gained" {
  tab = open_sheet("5 Ridge Road")
  expect tab.is_visible("Too close to its last price to call.")
  expect tab.texts(css(".worth dd"))
    == ["$816,000", "Nov 2025", "$773k", "95% range $711k to $840k"]
}

// The estimate is $1,164,626.
test "a worth over a million is rounded to the nearest $10,000" {
  expect open_sheet("145 Larkspur Lane").texts(css(".worth .index b")) == ["$1.16m"]
}

test "a home that's been renovated since, or has never sold, gets no verdict" {
  expect open_sheet("24 Beacon Hill").has_text(css(".answer"), "It's been renovated")
  tab = open_sheet("1 Spindle Way")
  expect tab.has_text(css(".answer"), "no sale on record") and tab.count(css(".worth")) == 0
}

// It sold for 32% more than before in that month, so the price may well have the work in it.
test "work in the month of the last sale isn't said to be left out of its price" {
  expect open_sheet("66 Chapel Row").texts(css(".answer")) == [
    "It was renovated in the month of its last sale, so these figures may or may not include the work.",
  ]
}

test "a home's worth doesn't depend on what's selected, or on where the main index starts" {
  tab = open_sheet("20 spindle", query: "homes=wharf-condo&start=2022Q3")
  expect tab.texts(css(".worth dd")) == open_sheet("20 spindle").texts(css(".worth dd"))
  expect tab.count(css(".worth dd")) == 4
}

// The town's prices never fall far enough for the first of these, and have no gaps for the second.
test "a home that has lost value, or that no chain reaches, is told so" {
  street = [99, 100, 101].map(first => home_with([(0, u32(first)), (95, 80)]))
  answers = [1, 40].map(month => {
    valuation = value(home_with([(month, 500)]), street) else panic("no valuation")
    Text(answer(valuation.outlook()))
  })

  expect answers == [
    "Very likely worth less than it last sold for.",
    "No chain of pairs connects its last sale to today.",
  ]
}

test "if a later sale is set aside, each answer that speaks of the last one calls it a market sale" {
  for outlook in Outlook.all.filter(it => it is not :renovated) {
    words = market_answer(outlook)
    expect words.contains("last market sale")
      and not words.replace("last market", "").contains("last")
  }

  expect market_answer(:less) == "Very likely worth less than its last market sale."
}

test "an unknown address opens nothing" {
  tab = open_tab("/")
  type_address(tab, "9999 Nowhere")
  expect tab.is_visible("No home has that address.")
  tab.press("enter")
  expect tab.count(role(:dialog)) == 0
}

test "a pair's address opens its home, and Escape or Close puts it away" {
  tab = open_tab("/")
  tab.click("19 Weaver Row")
  expect tab.has_text(role(:dialog), "It has just sold") and tab.count(css(".worth b")) == 1
  tab.press("escape")
  tab.click("68 Ropewalk")
  expect tab.has_text(role(:dialog), "The Wharf · Condo · 1–2 beds")
  tab.click("Close")
  expect tab.count(role(:dialog)) == 0
}
