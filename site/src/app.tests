import test_tabs { BoundingBox, css, open_tab, role }
import ./driving { enter, open_sheet }
import ./reading { overflowing, path_levels, plotted, shapes, style_percent, tally, untouched }

with test_tabs

test "the chart opens with the whole town's median and index" {
  tab = open_tab("/")
  expect tally(tab) == untouched
  expect plotted(tab, "median", "2023 Q1") == "94.5" and plotted(tab, "index", "2023 Q1") == "128.4"
  expect path_levels(tab, ".line.median")[31] == "161.0"
  expect path_levels(tab, ".line.index")[31] == "138.2"
  expect style_percent(tab, ".dot.index[data-quarter='2023 Q1']", "left") == 51.5625
  expect tab.texts(css(".gridline.base span")) == ["100", "$326k"]
  expect tab.texts(css(".gridline .price")).join(" ") == "$260k $326k $391k $456k $521k $586k"
  expect tab.count(css(".unchained")) == 0 and tab.count(css(".gaps")) == 0
}

test "the band round the index is its 95% range" {
  tab = open_tab("/?homes=heights-townhouse")
  expect path_levels(tab, ".band.index")[31..33] == ["134.5", "149.0"]
}

test "the axis has room for the band, however wide that is" {
  tab = open_tab("/?homes=elm_park-medium-condo&start=2021Q4")
  band = path_levels(tab, ".band.index").filter_map(level => level.to_float())
  axis = tab.texts(css(".gridline .level")).filter_map(label => label.to_float())
  expect [band.min(), band.max()].map(level => level?.to_fixed(0) else "none") == ["37", "329"]
  expect band.all(level => axis[0] <= level <= axis[axis.size - 1])
}

// 2026 Q3 has no value, and 2026 Q4 has 138.6.
test "a quarter with no neighbor still shows its range" {
  tab = open_tab("/?homes=millside-medium-condo")
  corners = shapes(tab, ".band.index").last()?.split('L').list() else panic("no band")
  expect Set.of(corners.map(corner => corner.cut(' ').0)).size > 1
}

test "clicking groups rebuilds both lines, and clicking again takes a group away" {
  tab = open_tab("/")
  tab.click("The Heights")
  expect tally(tab) == "650 1,222 657 612 40 5 0"
  expect plotted(tab, "median", "2026 Q4") == "154.2"
    and plotted(tab, "index", "2026 Q4") == "140.8"

  for group in ["Millside", "4+ beds", "Detached"] { tab.click(group) }
  expect tally(tab) == "356 677 363 338 23 2 0"
  expect plotted(tab, "index", "2026 Q4") == "139.4"
  expect tab.count(css(".map [aria-pressed=true]")) == 2
  expect tab.count(css(".chips [aria-pressed=true]")) == 4

  for group in ["Millside", "4+ beds", "Detached"] { tab.click(group) }
  expect tally(tab) == "650 1,222 657 612 40 5 0"
  tab.click("Show all")
  expect tally(tab).starts_with("5,070") and tab.is_disabled("Show all")
}

test "the map works from the keyboard" {
  tab = open_tab("/")
  tab.press_in("The Heights", "enter")
  expect tally(tab).starts_with("650 ")
  tab.press_in("The Heights", "space")
  expect tally(tab).starts_with("5,070 ")
}

test "a quarter with sales but no chain has a median and no index value" {
  tab = open_tab("/")
  tab.click("The Heights")
  tab.click("Condo")
  expect tally(tab) == "16 32 19 3 2 0 14"
  expect plotted(tab, "median", "2022 Q3") == "128.4" and plotted(tab, "index", "2022 Q3") == "none"
  expect tab.count(css(".dot.index")) == 4 and tab.count(css(".unchained")) == 28
  expect tab.has_text(css(".gaps"), "No chain of pairs connects 28 quarters to 2019 Q1")
}

test "the Wharf has no index until that starts after its first sales" {
  tab = open_tab("/")
  tab.click("The Wharf")
  expect tally(tab) == "420 699 279 0 0 3 276" and tab.count(css(".dot.index")) == 1
  tab.click("Start in 2022 Q3")
  expect tally(tab) == "420 699 279 276 0 3 0" and tab.count(css(".unchained")) == 14
  expect plotted(tab, "index", "2022 Q3") == "100.0" and plotted(tab, "index", "2026 Q4") == "104.2"
  expect style_percent(tab, ".unchained[data-quarter='2022 Q2']", "left") == 40.625
  expect tab.count(css(".gaps button")) == 0
}

test "another starting quarter rebases both lines" {
  tab = open_tab("/")
  tab.type("Index starts in", "2023 Q1")
  expect plotted(tab, "index", "2019 Q1") == "77.9" and plotted(tab, "median", "2026 Q4") == "170.3"
  expect tab.texts(css(".gridline.base span")) == ["100", "$308k"]
}

test "a selection with no sales says so, and offers a way back" {
  tab = open_tab("/")
  tab.click("The Wharf")
  tab.click("Detached")
  expect tab.is_visible("No home like that has sold") and tally(tab) == "0 0 0 0 0 0 0"
  tab.click("Show all homes")
  expect tally(tab).starts_with("5,070 ")
}

test "homes whose sales are all set aside haven't sold at market, and others haven't sold at all" {
  tab = open_sheet("219 Tollgate Way", query: "homes=northgate-large-condo")
  for month in ["Apr 2022", "May 2025"] { enter(tab, "Set aside", month) }
  expect tab.texts(css(".empty h2")) == ["No home like that has sold at market"]
  tab.visit("/?homes=heights-large-condo")
  expect tab.texts(css(".empty h2")) == ["No home like that has sold"]
}

test "with no sales the mix and the pairs are left out, and come back as they were" {
  tab = open_tab("/")
  tab.click(css(".pairs [role=tab]:nth-child(3)"))
  for group in ["The Wharf", "4+ beds", "Detached"] { tab.click(role(:button, group)) }
  headings = ["Which homes were selling", "The pairs behind the estimate"]
  expect tab.is_visible("No home like that has sold")
  expect headings.all(heading => not tab.has_text(css("main"), heading))
  tab.click("Show all homes")
  expect headings.all(heading => tab.has_text(css("main"), heading))
  expect tab.texts(css(".pairs [aria-selected=true]")) == ["Excluded for renovation 81"]
}

test "on a phone the page fits, and neighborhoods are buttons" {
  tab = open_tab("/")
  tab.resize(360, 740)
  tab.click("The Heights")
  expect tally(tab).starts_with("650 ") and not tab.is_visible(css(".map"))
  expect overflowing(tab, ["html"]) == []
}

fn right_edge(box: BoundingBox) -> F64 { box.x + box.width }

test "on a small phone the last year is under the chart, and a list's count isn't cut off" {
  tab = open_tab("/")
  tab.resize(320, 700)
  edges = [
    ".years span:last-child",
    ".plot",
    "[role=tab]:nth-child(2) b",
    ".pairs [role=tablist]",
  ].map(selector => right_edge(tab.bounding_box(css(selector))))
  expect [edges[0] <= edges[1] + 1.0, edges[2] <= edges[3]] == [true, true]
}

// The tables are left out, since they're made to scroll.
test "on any phone, no part of the page is wider than its place" {
  set_time_limit(120s)
  tab = open_tab(each("/", "/?from=2019Q1&to=2026Q4", "/?homes=heights-condo"))
  parts = ["html", ".panel", ".headline", ".figures > *", ".years", "[role=tablist]"]
  for width in [320, 360, 390] {
    tab.resize(width, 700)
    expect overflowing(tab, parts.filter(it => tab.count(css(it)) > 0)) == []
  }
}

test "the address keeps the view, through a reload or in another browser" {
  tab = open_tab("/")
  tab.click("The Wharf")
  tab.click("Start in 2022 Q3")
  tab.type("From", "2023 Q1")
  expect tab.address() == "/?homes=wharf&from=2023Q1&to=2026Q4&start=2022Q3"
  for other in [tab, open_tab(tab.address(), browser: "friend")] {
    other.reload()
    expect tally(other) == "420 699 279 276 0 3 0"
    expect other.is_visible("2023 Q1 to 2026 Q4 · The Wharf")
  }
}

test "random use never breaks the page" {
  set_time_limit(120s)
  open_tab("/").run_random_steps(100)
}
