// Follows the example in README.md, so that it goes on running as it's shown.
import test_tabs { css, open_tab }
import ./driving { open_file, open_home }
import ./reading { headline, verdict }

with test_tabs

const example_file = """
  address,entry,year,month,price
  20 Spindle Way,sale,2025,6,440000
  5 Ridge Road,renovation,2021,1,
  19 Weaver Row,correction,2026,12,354500
  12 Mill Lane,set aside,2026,12,
  """

test "the example goes from a period's verdict to a home's worth, and its file opens" {
  tab = open_tab("/")
  tab.click(css(".divergences button", text: "2022 Q1 to 2023 Q1 −29.1"))
  expect headline(tab) == "The median fell 28.6%. The same homes rose 0.6%."
  expect verdict(tab)
    == "The median moved because different homes were selling. On the whole, values hardly changed."

  open_home(tab, "20 Spindle Way")
  expect tab.texts(css(".worth dd"))
    == ["$416,000", "Sep 2024", "$455k", "95% range $420k to $493k"]

  tab.click("Close")
  expect open_file(tab, example_file) == ["Added 4 entries. Skipped 0."]
  open_home(tab, "20 Spindle Way")
  expect tab.texts(css(".worth .index b")) == ["$478k"]
}
