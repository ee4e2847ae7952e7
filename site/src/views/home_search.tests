import test_tabs { css, open_tab, role }
import ../driving { type_address }

with test_tabs

fn listed(typed: Str) -> List<Text> {
  tab = open_tab("/")
  type_address(tab, typed)
  found = tab.texts(css(".search [role=option]"))
  expect tab.is_visible("No home has that address.") == found.is_empty()
  found
}

test "an address may be followed by its neighborhood and the town, even partly typed" {
  typed =
    each("20 Spindle Way, Millside", "20 spindle wy, mills", "20 Spindle Way, Millside, Alder Bay")
  expect listed(typed).first() == "20 Spindle Way Millside"
}

test "an address may be shortened and punctuated" {
  expect listed("5 Ridge Rd.").first() == "5 Ridge Road The Heights"
  expect listed("12 TIDE CT, The Wharf").first() == "12 Tide Court The Wharf"
  expect listed("5 Dye St.").first() == "5 Dye Street Millside"
}

test "an address in the wrong neighborhood finds nothing" {
  expect listed("20 Spindle Way, Northgate") == []
}

test "a word that begins a street isn't taken for a neighborhood" {
  expect listed("5 Mill") == [5, 50, 51, 52, 53, 54, 55, 56].map(it => "{it} Mill Lane Millside")
}

test "an unknown address opens nothing" {
  tab = open_tab("/")
  type_address(tab, "9999 Nowhere")
  expect tab.is_visible("No home has that address.")
  tab.press("enter")
  expect tab.count(role(:dialog)) == 0
}
