import test_tabs { BrowserTab, css, open_tab, role }
import ../driving { enter, open_sheet }
import ../reading { headline, key_figures, record, tally, verdict }
import ../rules/samples { home_with }
import ./sale_words { last_market_sale }

with test_tabs

test "a home's last price is carried forward, and its record shows which pair was excluded" {
  tab = open_sheet("20 spindle")
  expect tab.is_visible("Very likely worth more than it last sold for.")
  expect tab.texts(css(".worth dd"))
    == ["$416,000", "Sep 2024", "$455k", "95% range $420k to $493k"]
  expect tab.has_text(css(".neighbors"), "Millside, which rose 8.4% from 2025 Q4 to 2026 Q4.")
  expect record(tab) == [
    "Feb 2019 Sold for $282,000",
    "Nov 2021 Renovated",
    "Oct 2022 Sold for $415,000 +47.2% since Feb 2019. Excluded for renovation.",
    "Sep 2024 Sold for $416,000 +0.2% since Oct 2022",
  ]
}

test "a home that sold just before the median jumped hasn't gained" {
  tab = open_sheet("5 Ridge Road")
  expect tab.is_visible("Too close to its last price to call.")
  expect tab.texts(css(".worth dd"))
    == ["$816,000", "Nov 2025", "$773k", "95% range $711k to $840k"]
}

// The estimate is $1,164,626.
test "a worth over a million is rounded to the nearest $10,000" {
  expect open_sheet("145 Larkspur Lane").texts(css(".worth .index b")) == ["$1.16m"]
}

test "a home that's been renovated since, or has never sold, gets no verdict" {
  expect open_sheet("24 Beacon Hill").has_text(css(".answer"), "It's been renovated")
  tab = open_sheet("1 Spindle Way")
  expect tab.has_text(css(".answer"), "no sale on record") and tab.count(css(".worth")) == 0
}

// It sold for 32% more than before in that month, so the price may well have the work in it.
test "work in the month of the last sale isn't said to be left out of its price" {
  expect open_sheet("66 Chapel Row").texts(css(".answer")) == [
    "It was renovated in the month of its last sale, so these figures may or may not include the work.",
  ]
}

test "a home's worth doesn't depend on what's selected, or on where the main index starts" {
  tab = open_sheet("20 spindle", query: "homes=wharf-condo&start=2022Q3")
  expect tab.texts(css(".worth dd")) == open_sheet("20 spindle").texts(css(".worth dd"))
  expect tab.count(css(".worth dd")) == 4
}

// The town's prices never fall far enough for the first of these, and have no gaps for the second.
test "a home that has lost value, or that no chain reaches, is told so" {
  street = [99, 100, 101].map(first => home_with([(0, u32(first)), (95, 80)]))
  answers = [1, 40].map(month => {
    valuation = value(home_with([(month, 500)]), street) else panic("no valuation")
    answer(valuation.outlook(), words_for_last_sale(valuation))
  })

  expect answers == [
    "Very likely worth less than it last sold for.",
    "No chain of pairs connects its last sale to today.",
  ]
}

fn answer_lines(tab: BrowserTab) -> List<Text> { tab.texts(css(".answer, .later")) }

fn worth(tab: BrowserTab) -> List<Text> { tab.texts(css(".worth :is(dt, dd)")) }

const later = "A later sale is set aside."

test "a home's worth goes by its last market sale, and its sheet calls it that" {
  tab = open_sheet("19 Weaver Row")
  enter(tab, "Set aside", "Dec 2026")
  expect answer_lines(tab) == ["Very likely worth more than its last market sale.", later]
  expect worth(tab) == [
    "Last market sale",
    "$332,000",
    "Dec 2025",
    "Worth in 2026 Q4",
    "$361k",
    "95% range $333k to $391k",
  ]
  expect tab.texts(css(".home-chart .key.index")) == ["Its last market sale, moved by the index"]

  tab.click(css(".record button"))
  expect answer_lines(tab) == ["It has just sold, so that price is the best guide."]
}

test "a home whose sales are all set aside has no price to go on" {
  tab = open_sheet("12 Mill Lane")
  enter(tab, "Set aside", "Dec 2026")
  expect answer_lines(tab) == ["It has no market sale on record, so there's no price to go on."]
  expect worth(tab) == [] and record(tab) == ["Dec 2026 Sold for $291,000 Set aside"]
  expect tally(tab) == "5,070 9,121 4,630 4,322 274 34 0"
}

test "work before a sale that's set aside is work since the last market sale" {
  tab = open_sheet("3 Dye Street")
  enter(tab, "Set aside", "Oct 2026")
  expect worth(tab)[..3] == ["Last market sale", "$405,000", "Jul 2023"]
  expect answer_lines(tab) == [
    "It's been renovated, and the index can't price that. These figures leave the work out.",
    later,
  ]
}

test "a sale that's entered before one that's set aside is the last market sale" {
  tab = open_sheet("135 Elm Avenue", query: "homes=elm_park-small-condo&from=2025Q4&to=2026Q3")
  enter(tab, "Set aside", "Sep 2026")
  enter(tab, "Sale", "Aug 2026", price: "$400,000")
  expect answer_lines(tab) == ["Too close to its last market sale to call.", later]
  expect worth(tab)[4..] == ["$398k", "95% range $365k to $433k"]
  expect key_figures(tab)[0] == "$403,000 → $400,000"
  expect verdict(tab) == "There are too few pairs here to check the median by. Try more homes."
}

test "a last market sale may have just been made, or be in the month of a renovation" {
  tab = open_sheet("19 Weaver Row")
  enter(tab, "Set aside", "Dec 2026")
  enter(tab, "Sale", "Oct 2026", price: "$340,000")
  expect answer_lines(tab)
    == ["It has just sold, so its last market sale is the best guide.", later]
  enter(tab, "Renovation", "Oct 2026")
  expect answer_lines(tab) == [
    "It was renovated in the month of its last market sale, so these figures may or may not include the work.",
    later,
  ]
  expect tally(tab) == "5,070 9,122 4,630 4,321 275 34 0"
}

test "setting aside an earlier sale can break the chain, and leaves the sheet's words alone" {
  tab = open_sheet("16 Summit Drive", query: "homes=heights-medium-townhouse")
  enter(tab, "Set aside", "Jan 2019")
  expect headline(tab).ends_with("The index has no answer.")
  expect tally(tab).ends_with(" 105 60 0 5 1 54")
  expect worth(tab)[..2] == ["Last sold for", "$701,500"]
  expect tab.texts(css(".home-chart .key.index")) == ["Its last price, moved by the index"]
  expect answer_lines(tab).size == 1 and not tab.has_text(css(".home"), "market")
}

test "if a later sale is set aside, each answer that speaks of the last one calls it a market sale" {
  for outlook in Outlook.all.filter(it => it is not :renovated) {
    words = answer(outlook, last_market_sale)
    expect words.contains("last market sale")
      and not words.replace("last market", "").contains("last")
  }

  expect answer(:less, last_market_sale) == "Very likely worth less than its last market sale."
}

test "a pair's address opens its home, and Escape or Close puts it away" {
  tab = open_tab("/")
  tab.click("19 Weaver Row")
  expect tab.has_text(role(:dialog), "It has just sold") and tab.count(css(".worth b")) == 1
  tab.press("escape")
  tab.click("68 Ropewalk")
  expect tab.has_text(role(:dialog), "The Wharf · Condo · 1–2 beds")
  tab.click("Close")
  expect tab.count(role(:dialog)) == 0
}
