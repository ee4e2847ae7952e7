import test_tabs { css, open_tab }
import ../driving { choose_period }
import ../reading { figures, headline }

with test_tabs

test "the page opens on the last year, when only the mix moved the median" {
  tab = open_tab("/")
  expect tab.is_visible("2025 Q4 to 2026 Q4 · All homes")
  expect headline(tab) == "The median rose 17.4%. The same homes rose 0.6%."
  expect tab.has_text(css(".verdict"), "because different homes were selling")
  expect figures(tab) == ["$446,250 → $524,000", "137.3 → 138.2", "−0.3% to +1.5%", "+16.8 points"]
}

test "in the boom, the two agree" {
  tab = open_tab("/")
  choose_period(tab, "2020 Q2", "2022 Q1")
  expect headline(tab) == "The median rose 24.2%. The same homes rose 21.3%."
  expect tab.has_text(css(".verdict"), "The two roughly agree")
}

test "the headline follows the selection, and names it" {
  tab = open_tab("/")
  tab.click("The Heights")
  expect headline(tab) == "The median fell 2.3%. The same homes fell 5.3%."
  for group in ["Detached", "Millside"] { tab.click(group) }
  expect tab.is_visible("2025 Q4 to 2026 Q4 · Millside or The Heights, Detached")
}

test "a thin market can contradict the median without settling which way values went" {
  tab = open_tab("/")
  for group in ["The Heights", "Townhouse"] { tab.click(group) }
  expect headline(tab) == "The median fell 30.7%. The same homes fell 1.9%."
  expect tab.has_text(css(".verdict"), "too few to say which way values went")
}

test "a range that takes in no change isn't called a move" {
  tab = open_tab("/?homes=millside&from=2024Q4&to=2025Q2")
  expect headline(tab) == "The median rose 4.9%. The same homes rose 1.5%."
  expect figures(tab)[2] == "−0.1% to +3.0%"
  expect tab.has_text(css(".verdict"), "too few to say which way values went")
}

test "a period that isn't chained to the start gets no figure from the index" {
  tab = open_tab("/")
  tab.click("The Wharf")
  expect headline(tab) == "The median fell 6.0%. The index has no answer."
  expect figures(tab) == ["$258,000 → $242,500", "none → none", "unknown", "unknown"]
  choose_period(tab, "2019 Q1", "2026 Q4")
  expect headline(tab) == "There's no median to compare. The index has no answer."
}

test "the widest divergences are one click away" {
  tab = open_tab("/")
  expect tab.texts(css(".divergences button"))
    == ["2022 Q1 to 2023 Q1 −29.1", "2023 Q1 to 2023 Q3 +33.5", "2025 Q3 to 2026 Q3 +17.6"]
  tab.click(css(".divergences button:first-of-type"))
  expect headline(tab) == "The median fell 28.6%. The same homes rose 0.6%."
  expect tab.texts(css(".divergences [aria-pressed=true]")) == ["2022 Q1 to 2023 Q1 −29.1"]
}

fn verdict_at(query: Str) -> Text { open_tab("/?{query}").texts(css(".verdict"))[0] }

const hidden = "Values moved, but a change in which homes were selling hid that from the median."
const overstated = "Values did move, but a change in which homes were selling exaggerated it."
const without_them = "Renovated homes are part of the gap. Without them, the median"

// The ranges are +1.3% to +3.1% and −3.6% to −0.4%, while the medians fell 0.6% and rose 0.9%.
test "a median that points away from the index's whole range isn't a fair guide" {
  expect verdict_at("from=2020Q2&to=2020Q3") == hidden
  expect verdict_at("homes=heights&from=2025Q1&to=2026Q3") == hidden
}

test "a median that held steady isn't a fair guide to homes that rose" {
  tab = open_tab("/?homes=detached&from=2024Q2&to=2024Q4")
  expect headline(tab).starts_with("The median held steady.")
  expect figures(tab)[2] == "+1.0% to +3.7%"
  expect tab.texts(css(".verdict")) == ["{hidden} {without_them} rose 2.3%."]
}

test "the two can agree from either side of zero, if the range takes it in" {
  tab = open_tab("/?from=2022Q2&to=2023Q3")
  expect headline(tab) == "The median fell 1.1%. The same homes rose 0.5%."
  expect figures(tab)[2] == "−0.3% to +1.2%"
  expect tab.has_text(css(".verdict"), "The two roughly agree")
}

test "a gap that's partly renovation says so, and the figures still have every sale" {
  tab = open_tab("/?from=2020Q1&to=2025Q4")
  expect headline(tab) == "The median rose 40.3%. The same homes rose 31.5%."
  expect figures(tab)[3] == "+8.8 points"
  expect tab.texts(css(".verdict")) == ["{overstated} {without_them} rose 34.9%."]
}

// Without them, the median is 2.04 points nearer, then 1.95 nearer, and then further off.
test "renovated homes are only named if the median is two points nearer without them" {
  expect verdict_at("from=2024Q1&to=2025Q4").ends_with("{without_them} rose 6.8%.")
  expect verdict_at("from=2021Q1&to=2024Q2") == overstated
  expect verdict_at("from=2025Q4&to=2026Q4").ends_with("values hardly changed.")
}

test "an end of the period that has only renovated sales is named" {
  tab = open_tab("/?homes=northgate-medium-condo&from=2019Q1&to=2023Q2")
  expect figures(tab)[0].ends_with("→ $475,000")
  expect tab.texts(css(".verdict"))
    == ["{overstated} Every home sold in 2023 Q2 had been renovated."]
}
