import test_tabs { BrowserTab, css, open_blank_tab, open_tab }
import ../driving { across, drag, point }
import ../reading { selected_ends, style_percent }
import ../rules/calendar { Quarter, quarter_name }

with test_tabs

test "dragging either way picks a period, and the brush covers it" {
  tab = open_tab("/")
  expect selected_ends(tab) == "27-31"
  drag(tab, 12, 16)
  expect selected_ends(tab) == "12-16"
  expect style_percent(tab, ".brush", "left") == 39.0625
    and style_percent(tab, ".brush", "width") == 12.5
  drag(tab, 8, 4)
  expect selected_ends(tab) == "4-8"
}

test "dragging an end keeps the other, and stops at the chart's edge" {
  tab = open_tab("/")
  drag(tab, 27, 20)
  expect selected_ends(tab) == "20-31"
  drag(tab, 31, -3)
  expect selected_ends(tab) == "0-20"
}

test "a click, or a move with no button down, changes nothing" {
  tab = open_tab("/")
  drag(tab, 5, 5)
  point(tab, 9)
  expect selected_ends(tab) == "27-31"
}

test "Escape abandons a drag" {
  tab = open_tab("/")
  point(tab, 4)
  tab.pointer_down()
  point(tab, 8)
  expect selected_ends(tab) == "4-8"
  tab.press("escape")
  point(tab, 10)
  tab.pointer_up()
  expect selected_ends(tab) == "27-31"
}

test "a finger can brush, unless the browser takes the touch away" {
  tab = open_blank_tab()
  tab.add_touch_screen()
  tab.visit("/")
  tab.finger_down(css(".brush-layer"), across(tab, 4), 100.0)
  tab.finger_move(css(".brush-layer"), across(tab, 12), 100.0)
  tab.finger_up()
  expect selected_ends(tab) == "4-12"

  tab.finger_down(css(".brush-layer"), across(tab, 18), 100.0)
  tab.finger_move(css(".brush-layer"), across(tab, 24), 100.0)
  expect selected_ends(tab) == "18-24"
  tab.cancel_touch()
  expect selected_ends(tab) == "4-12"
}

test "a drag is abandoned if the selection changes under it" {
  tab = open_tab("/")
  point(tab, 4)
  tab.pointer_down()
  point(tab, 8)
  tab.press_in("Condo", "enter")
  tab.pointer_up()
  expect selected_ends(tab) == "27-31"
}

test "pointing at a quarter shows its figures" {
  tab = open_tab("/")
  point(tab, 16)
  expect tab.texts(css(".readout > *"))
    == ["2023 Q1", "Median $307,750, of 348 sales", "Index 128.4, with 282 pairs"]
  tab.click("The Wharf")
  point(tab, 3)
  expect tab.texts(css(".readout > *")) == ["2019 Q4", "No sales", "No index value"]
}

test "a quarter's counts of sales and pairs can be read without a mouse" {
  tab = open_tab("/")
  tab.type("From", "2023 Q1")
  expect tab.texts(css(".counts")).any(text => text.contains("2023 Q1 has 348 sales and 282 pairs"))
}

test "every figure that pointing shows is on the page once the keyboard picks that quarter" {
  set_time_limit(120s)
  tab = open_tab(each("/", "/?homes=heights-condo"))
  for quarter in 1..32 by 5 {
    point(tab, quarter)
    pointed = tab.texts(css(".readout p")).flat_map(numbers_in)
    tab.hover(css("h1"))
    tab.type("To", quarter_name(Quarter(quarter)))
    shown = tab.texts(css(".overview :is(p, dd)")).flat_map(numbers_in)
    expect tab.count(css(".readout")) == 0 and pointed.filter(it => not shown.has(it)) == []
  }
}

fn numbers_in(text: Str) -> List<F64> {
  text.replace(",", "").replace("$", "").words().list().filter_map(word => word.to_float())
}

test "a right click leaves no drag behind" {
  tab = open_tab("/")
  point(tab, 4)
  tab.right_click(css(".brush-layer"))
  point(tab, 8)
  expect selected_ends(tab) == "27-31" and tab.count(css(".readout")) == 1
}

// A test can't hold two buttons, so this sends the event that the second one would.
test "the right button abandons a drag" {
  tab = open_tab("/")
  point(tab, 4)
  tab.pointer_down()
  point(tab, 8)
  expect selected_ends(tab) == "4-8"
  tab.fire_event(css(".brush-layer"), "contextmenu")
  point(tab, 12)
  expect selected_ends(tab) == "27-31"
  tab.pointer_up()
  expect selected_ends(tab) == "27-31"
}

fn touch(tab: BrowserTab, quarter: Int, finger: Int) {
  tab.finger_down(css(".brush-layer"), across(tab, quarter), 100.0, finger: finger)
}

fn slide(tab: BrowserTab, quarter: Int, finger: Int) {
  tab.finger_move(css(".brush-layer"), across(tab, quarter), 100.0, finger: finger)
}

test "a second finger can't take over, move or end a drag" {
  tab = open_blank_tab()
  tab.add_touch_screen()
  tab.visit("/")
  touch(tab, 4, 1)
  slide(tab, 8, 1)
  touch(tab, 18, 2)
  expect selected_ends(tab) == "4-8"
  slide(tab, 24, 2)
  expect selected_ends(tab) == "4-8"
  tab.finger_up(finger: 2)
  slide(tab, 12, 1)
  expect selected_ends(tab) == "4-12"
  tab.finger_up(finger: 1)

  // Once the drag is over, any finger can begin another.
  touch(tab, 18, 2)
  slide(tab, 24, 2)
  tab.finger_up(finger: 2)
  expect selected_ends(tab) == "18-24"
}

test "a touch that's taken away doesn't end the mouse's drag" {
  tab = open_tab("/")
  point(tab, 4)
  tab.pointer_down()
  point(tab, 8)
  touch(tab, 18, 1)
  tab.cancel_touch()
  point(tab, 12)
  tab.pointer_up()
  expect selected_ends(tab) == "4-12"
}

test "the list of pairs goes by the chosen period until a drag ends" {
  tab = open_tab("/?homes=wharf&start=2022Q3&from=2019Q1&to=2020Q1")
  no_estimate = "The index has no estimate for this period"
  point(tab, 20)
  tab.pointer_down()
  point(tab, 24)
  expect selected_ends(tab) == "20-24" and tab.has_text(css(".pairs"), no_estimate)
  tab.pointer_up()
  expect not tab.has_text(css(".pairs"), no_estimate) and tab.count(css(".pair-rows")) == 1
}
