// A sale that's set aside stays on its home's record, and is left out of the figures.
import test_tabs { BrowserTab, css, open_tab }
import ../driving { enter, open_sheet }
import ../reading { headline, includes, key_figures, overflowing, record, table_rows, tally }

with test_tabs

const remove_set_aside = "Remove the set-aside of 19 Weaver Row in Dec 2026"

test "it stays on the record but not in the figures, and is listed, kept and removed" {
  tab = open_sheet("19 Weaver Row")
  enter(tab, "Set aside", "Dec 2026")
  expect record(tab) == [
    "Jun 2024 Sold for $321,000",
    "Dec 2025 Sold for $332,000 +3.4% since Jun 2024",
    "Dec 2026 Sold for $344,500 Set aside",
  ]
  expect tab.count(css(".dot.sale")) == 2 and tab.count(css(".line.pair")) == 1
  expect tally(tab) == "5,070 9,121 4,629 4,321 274 34 0"

  tab.visit("/?homes=millside")
  expect key_figures(tab)[0] == "$339,000 → $360,750"
  expect headline(tab).ends_with("The same homes rose 8.7%.")
  expect includes(tab) == ["Includes 1 of your entries."]
  expect table_rows(tab, ".entry-rows") == ["19 Weaver Row Millside | Set aside in Dec 2026 |  | "]

  tab.click(remove_set_aside)
  expect key_figures(tab)[0] == "$339,000 → $360,000"
  expect headline(tab).ends_with("The same homes rose 8.4%.")
  expect tab.screen() == open_tab("/?homes=millside", browser: "friend").screen()
}

// All that the page shows but for the entries themselves, and the shapes of its drawings.
fn all_but_entries(tab: BrowserTab) -> List<Text> {
  parts = ".tally, .headline h2, .figures, .chart, .divergences, .mix, .pairs, .answer, .worth"
  tab.texts(css(parts))
    + [".overview .line.median", ".overview .line.index", ".home-chart .line.index"].map(
      line => tab.attribute(css(line), "d") else panic("no path")
    )
}

test "a correction to it changes no figure and isn't marked, until the set-aside is removed" {
  tab = open_sheet("19 Weaver Row", query: "homes=millside")
  for kind in each(["Correction", "Set aside"], ["Set aside", "Correction"]) {
    enter(tab, kind, "Dec 2026", price: "$34,450")
  }

  uncorrected = open_sheet("19 Weaver Row", query: "homes=millside", browser: "friend")
  enter(uncorrected, "Set aside", "Dec 2026")
  expect all_but_entries(tab) == all_but_entries(uncorrected)
  expect record(tab).last() == "Dec 2026 Sold for $34,450 Set aside Corrected from $344,500"
  expect includes(tab) == ["Includes 2 of your entries."]
  expect not tab.has_text(css("body"), "Check this price")

  tab.click(css(".record [aria-label='{remove_set_aside}']"))
  expect headline(tab).ends_with("The same homes fell 2.9%.")
  expect includes(tab) == ["Includes 1 of your entries. 1 price needs checking."]
  expect tab.has_text(css(".record"), "Check this price")
}

test "its two entries fit a phone, and a double click removes just one of them" {
  tab = open_sheet("19 Weaver Row")
  enter(tab, "Set aside", "Dec 2026")
  enter(tab, "Correction", "Dec 2026", price: "$10,000,000")
  tab.resize(320, 1600)
  expect overflowing(tab, [".home", ".record", ".fields"]) == []
  tab.resize(1280, 1600)
  tab.double_click(css(".record [aria-label='{remove_set_aside}']"))
  expect includes(tab) == ["Includes 1 of your entries. 1 price needs checking."]
}

test "the sales on either side of it make no pair" {
  tab = open_sheet("19 Weaver Row")
  enter(tab, "Set aside", "Dec 2025")
  expect record(tab) == [
    "Jun 2024 Sold for $321,000",
    "Dec 2025 Sold for $332,000 Set aside",
    "Dec 2026 Sold for $344,500 No pair, as the sale before it is set aside.",
  ]
  expect tab.count(css(".dot.sale")) == 2 and tab.count(css(".line.pair")) == 0
  expect tally(tab) == "5,070 9,121 4,628 4,320 274 34 0"

  enter(tab, "Sale", "Jun 2026", price: "340000")
  expect record(tab)[2..] == [
    "Jun 2026 Sold for $340,000 Entered No pair, as the sale before it is set aside.",
    "Dec 2026 Sold for $344,500 +1.3% since Jun 2026",
  ]
}
