import test_tabs { css, open_tab }
import ../driving { choose_period }
import ../reading { headline, key_figures }

with test_tabs

test "the page opens on the last year, when the median ran far ahead of the index" {
  tab = open_tab("/")
  expect tab.is_visible("2025 Q4 to 2026 Q4 · All homes")
  expect headline(tab) == "The median rose 17.4%. The same homes rose 0.6%."
  expect key_figures(tab)
    == ["$446,250 → $524,000", "137.3 → 138.2", "−0.3% to +1.5%", "+16.8 points"]
}

test "the headline follows the selection, and names it" {
  tab = open_tab("/")
  tab.click("The Heights")
  expect headline(tab) == "The median fell 2.3%. The same homes fell 5.3%."
  for group in ["Detached", "Millside"] { tab.click(group) }
  expect tab.is_visible("2025 Q4 to 2026 Q4 · Millside or The Heights, Detached")
}

test "a period that isn't chained to the start gets no figure from the index" {
  tab = open_tab("/")
  tab.click("The Wharf")
  expect headline(tab) == "The median fell 6.0%. The index has no answer."
  expect key_figures(tab) == ["$258,000 → $242,500", "none → none", "unknown", "unknown"]
  choose_period(tab, "2019 Q1", "2026 Q4")
  expect headline(tab) == "There's no median to compare. The index has no answer."
}

test "the widest divergences are one click away" {
  tab = open_tab("/")
  expect tab.texts(css(".divergences button"))
    == ["2022 Q1 to 2023 Q1 −29.1", "2023 Q1 to 2023 Q3 +33.5", "2025 Q3 to 2026 Q3 +17.6"]
  tab.click(css(".divergences button:first-of-type"))
  expect headline(tab) == "The median fell 28.6%. The same homes rose 0.6%."
  expect tab.texts(css(".divergences [aria-pressed=true]")) == ["2022 Q1 to 2023 Q1 −29.1"]
}

// The first of these periods has the longest verdict that there is, and the second a short one.
test "the chart stays where it is when the verdict grows, at any width" {
  set_time_limit(120s)
  tabs = ["from=2023Q3&to=2024Q3", "from=2024Q3&to=2024Q4"].map(
    it => open_tab("/?homes=elm_park-condo&{it}")
  )
  expect tabs[0].has_text(css(".verdict"), "which way values went. Renovated homes are part")
  expect tabs[1].has_text(css(".verdict"), "There are too few pairs here")
  for width in [320, 360, 390, 480, 600, 704, 900, 1008, 1120, 1280, 1920] {
    for tab in tabs { tab.resize(width, 800) }
    expect tabs[0].bounding_box(css(".plot")).y == tabs[1].bounding_box(css(".plot")).y
  }
}
