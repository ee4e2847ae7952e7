import test_tabs { css, open_tab, role }
import ../driving { enter, open_file, open_home }
import ../reading { headline, key_figures, overflowing, table_rows, tally, untouched }

with test_tabs

const good = """
  address,entry,year,month,price
  8 Weaver Row,sale,2026,11,"$371,000"
  "8 weaver row, Millside",Sale,2021,3,268000
  5 Ridge Rd,renovation,2024,4,
  20 Spindle Way,sale,2024,9,416000
  19 Weaver Row,correction,2026,12,354500
  """

const bad = """
  address,entry,year,month,price
  8 Weaver Row,sale,2021,3,268000
  20 Spindle,sale,2025,6,440000
  20 Spindle Way,sale,2024,9,420000

  8 Weaver Row,sale,2021,3,286000
  5 Ridge Road,renovation,2024,4,50000
  5 Ridge Road,correction,2025,12,820000
  5 Dye Street,sale,2027,1,295000
  """

test "a file's entries are added once, downloaded in order, and can all be removed" {
  tab = open_tab("/")
  expect open_file(tab, good) == ["Added 4 entries. Skipped 1."]
  expect tally(tab) == "5,070 9,124 4,631 4,322 275 34 0"
  expect key_figures(tab)[0] == "$446,250 → $523,750"
  expect headline(tab).ends_with("The same homes rose 0.7%.")
  tab.click(role(:button, "Millside"))
  expect headline(tab).ends_with("The same homes rose 8.9%.")
  expect tab.texts(css(".includes")) == ["Includes 3 of your entries."]
  tab.click("Show all")

  expect open_file(tab, good) == ["Added 0 entries. Skipped 5."]
  tab.click("Download")
  expect tab.downloads()[0].name == "entries.csv"
  expect tab.downloads()[0].text().lines() == [
    "address,entry,year,month,price",
    "8 Weaver Row,sale,2026,11,371000",
    "8 Weaver Row,sale,2021,3,268000",
    "5 Ridge Road,renovation,2024,4,",
    "19 Weaver Row,correction,2026,12,354500",
  ]

  tab.click("Remove all")
  tab.click("Remove them all")
  expect tally(tab) == untouched and key_figures(tab)[0] == "$446,250 → $524,000"
  expect tab.count(css(".outcome p")) == 0 and tab.is_disabled("Download")
}

test "a file adds to the entries that are there, and a colleague who opens them all has the same" {
  (tab, colleague) = (open_tab("/"), open_tab("/", browser: "colleague"))
  open_home(tab, "12 Tide Court")
  enter(tab, "Sale", "Feb 2019", price: "190000")
  tab.click("Close")
  _ = open_file(tab, "\u{feff}{good.replace("\n", "\r\n")}")
  tab.click("Download")
  expect open_file(colleague, tab.downloads()[0].body) == ["Added 5 entries. Skipped 0."]
  expect table_rows(colleague, ".entry-rows") == table_rows(tab, ".entry-rows")
  expect table_rows(tab, ".entry-rows")[4].starts_with("12 Tide Court")
}

test "if any line is refused, nothing is taken, and each has its number and its reason" {
  tab = open_tab("/")
  expect open_file(tab, bad) == [
    "Nothing was taken, since 6 lines were refused.",
    "Line 3: That isn't the whole address of any home.",
    "Line 4: This home already has a sale in Sep 2024.",
    "Line 6: This home already has a sale in Mar 2021.",
    "Line 7: A renovation can't have a price.",
    "Line 8: The town's records have no sale of this home in Dec 2025 to correct.",
    "Line 9: The year has to be from 2019 to 2026, and the month from 1 to 12.",
  ]
  expect tally(tab) == untouched and tab.count(css(".entry-rows")) == 0
  tab.reload()
  expect tally(tab) == untouched
}

const with_set_aside = """
  address,entry,year,month,price
  5 Ridge Rd,Set Aside,2019,1,
  8 Weaver Row,sale,2021,3,"$268,000.00"
  5 Ridge Road,set aside,2019,1,
  5 Ridge Road,sale,2019,1,551000
  """

test "a file can set a sale aside, and a line that repeats that sale is still skipped" {
  tab = open_tab("/")
  expect open_file(tab, with_set_aside) == ["Added 2 entries. Skipped 2."]
  expect tally(tab) == "5,070 9,122 4,629 4,321 274 34 0"
  tab.click("Download")
  expect tab.downloads()[0].text().lines() == [
    "address,entry,year,month,price",
    "5 Ridge Road,set aside,2019,1,",
    "8 Weaver Row,sale,2021,3,268000",
  ]
}

test "nothing is taken if a set-aside has a price, or a price has cents" {
  tab = open_tab("/")
  expect open_file(tab, with_set_aside.replace("Aside,2019,1,", "Aside,2019,1,551000"))[1..]
    == ["Line 2: A set-aside can't have a price."]
  expect open_file(tab, with_set_aside.replace(".00", ".50"))[1..]
    == ["Line 3: A price has to be in whole dollars, such as $431,000."]
  expect tally(tab) == untouched and tab.count(css(".entry-rows")) == 0
}

test "only the first ten refused lines are given" {
  lines = List.filled_by(11, i => Text("{i + 1} Nowhere,sale,2021,3,268000"))
  said = open_file(open_tab("/"), "{good}\n{lines.join("\n")}")
  expect said[0] == "Nothing was taken, since 11 lines were refused. These are the first ten."
  expect said.size == 11 and said[1].starts_with("Line 7:") and said[10].starts_with("Line 16:")
}

test "a file that isn't text, has no header or breaks off is refused" {
  tab = open_tab("/")
  expect open_file(tab, [0xff, 0xfe, 0x61, 0])[0].contains("couldn't be read as text")
  expect open_file(tab, "") == [
    "Nothing was taken, since 1 line was refused.",
    "Line 1: The file has to begin with the header address,entry,year,month,price.",
  ]
  expect open_file(tab, "{good}\n\"12 Tide Court,sale")[1]
    == "Line 7: The file can't be read from here on, since a quote isn't closed."
  expect tally(tab) == untouched
}

test "the buttons and a refusal fit a phone" {
  tab = open_tab("/")
  tab.resize(320, 700)
  _ = open_file(tab, each(bad, "no header"))
  expect overflowing(tab, ["html", ".entries", ".refused"]) == []
}
