// Choosing the period with "From" and "To".
import random
import test_tabs { BrowserTab, css, open_tab }
import ../driving { drag, enter, open_home }
import ../model/writing { quarter_name }
import ../reading { headline, period, selected_ends }

with test_tabs

// Types a key at a time in the select that has the focus, with its list closed.
fn type_keys(tab: BrowserTab, keys: Str) {
  for key in keys.chars { tab.press("{key}") }
}

test "an end that's set past the other pushes it along" {
  tab = open_tab("/")
  tab.type("To", "2020 Q1")
  expect selected_ends(tab) == "3-4"
  tab.type("From", "2026 Q3")
  expect selected_ends(tab) == "30-31"
}

test "a year that's typed in To keeps the one that was typed in From" {
  tab = open_tab("/")
  tab.focus("From")
  for year in ["2023", "2025"] {
    type_keys(tab, year)
    tab.press("tab")
  }

  expect period(tab) == "2023 Q1 to 2025 Q1"
  expect tab.address() == "/?homes=&from=2023Q1&to=2025Q1&start=2019Q1"
  expect headline(tab) == "The median rose 41.7%. The same homes rose 5.2%."
}

test "a year that's typed in To keeps the opening view's From" {
  tab = open_tab("/")
  tab.focus("To")
  type_keys(tab, "2026")
  expect period(tab) == "2025 Q4 to 2026 Q1"
  expect headline(tab) == "The median fell 0.5%. The same homes held steady."
}

test "a year that's typed in From keeps To" {
  tab = open_tab("/?from=2022Q1&to=2022Q2")
  tab.focus("From")
  type_keys(tab, "2019")
  expect period(tab) == "2019 Q1 to 2022 Q2"
  expect headline(tab) == "The median rose 29.5%. The same homes rose 30.3%."
}

test "an end that the arrow keys pushed comes back with them" {
  tab = open_tab("/?from=2023Q1&to=2023Q2")
  for _ in 0..2 { tab.press_in("To", "up") }
  expect period(tab) == "2022 Q3 to 2022 Q4"
  for _ in 0..2 { tab.press("down") }
  expect period(tab) == "2023 Q1 to 2023 Q2"
}

test "an end that was pushed stays there once the select is left" {
  tab = open_tab("/?from=2023Q1&to=2026Q4")
  tab.focus("To")
  type_keys(tab, "2021")
  tab.press("tab")
  expect period(tab) == "2020 Q4 to 2021 Q1"
  tab.type("To", "2025 Q1")
  expect period(tab) == "2020 Q4 to 2025 Q1"
}

// Some browsers leave the focus in a select when a button or the chart is pressed.
test "a period that's chosen another way starts afresh, though the select keeps the focus" {
  tab = open_tab("/")
  tab.type("To", "2020 Q1")
  tab.fire_event(css(".divergences button:first-of-type"), "click")
  expect period(tab) == "2022 Q1 to 2023 Q1" and tab.is_focused("To")
  tab.type("To", "2026 Q2")
  expect period(tab) == "2022 Q1 to 2026 Q2"
}

test "a drag between two choices in To keeps the From that it gave" {
  tab = open_tab("/")
  tab.type("To", "2020 Q1")
  drag(tab, 12, 16)
  tab.type("To", "2026 Q2")
  expect period(tab) == "2022 Q1 to 2026 Q2"
  expect headline(tab) == "The median rose 4.6%. The same homes rose 8.0%."
}

// The only sales of these homes are 219 Tollgate Way's, so setting both aside takes the chart away.
test "a select that was taken away while it had the focus starts afresh" {
  (tab, other) = (open_tab("/?homes=northgate-large-condo"), open_tab("/"))
  tab.type("To", "2020 Q1")
  open_home(other, "219 Tollgate Way")
  for month in ["Apr 2022", "May 2025"] { enter(other, "Set aside", month) }
  expect not tab.is_visible("To")
  other.click("Close")
  other.click("Remove the set-aside of 219 Tollgate Way in May 2025")
  tab.type("To", "2026 Q2")
  expect period(tab) == "2019 Q4 to 2026 Q2"
}

test "only the quarter that a select is on counts, whichever it has passed" {
  set_time_limit(120s)
  tab = open_tab("/")
  var rng = random.new(each(0..16)), from = 27, to = 31
  for _ in 0..4 {
    is_from = rng.chance(0.5)
    (put_from, put_to) = (from, to)
    for _ in 0..=rng.below(3) {
      if is_from {
        from = rng.below(31)
        to = if from < put_to { put_to } else { from + 1 }
        tab.type("From", quarter_name(from))
      } else {
        to = 1 + rng.below(31)
        from = if put_from < to { put_from } else { to - 1 }
        tab.type("To", quarter_name(to))
      }

      expect period(tab) == "{quarter_name(from)} to {quarter_name(to)}"
    }

    tab.focus("Index starts in")
  }
}
