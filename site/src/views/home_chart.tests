import test_tabs { css }
import ../driving { open_sheet }
import ../reading { style_percent }
import ../rules/valuation { value }
import ../town/town { make_homes }
import ./plot { hidden_ranges }

with test_tabs

// The axis runs from $250k to $500k, and there are 96 months.
test "a home's chart has its sales, its renovation and its estimate where they belong" {
  tab = open_sheet("20 spindle")
  expect tab.texts(css(".home-chart .level")).join(" ") == "$250k $300k $350k $400k $450k $500k"
  expect style_percent(tab, ".dot.sale:last-child", "top").to_fixed(1) == "33.6"
  expect style_percent(tab, ".dot.sale:last-child", "left").to_fixed(1) == "71.4"
  expect style_percent(tab, ".renovation", "left").to_fixed(1) == "35.9"
  expect tab.count(css(".line.pair")) == 2 and tab.count(css(".line.excluded")) == 1
  ends = ["y1", "y2"].map(name => tab.attribute(css(".line.excluded"), name)?.to_float() else 0.0)
  expect ends.map(y => y.to_fixed(1)) == ["87.2", "34.0"]
  line = tab.attribute(css(".home-chart .line.index"), "d") else panic("no line")
  expect line.starts_with("M1.56 72.68L") and line.ends_with("L98.44 17.92")
}

test "a home's ranges can be seen in full, whenever it last sold" {
  homes = make_homes()
  for quarter in all_quarters {
    home = homes.first_where(it => it.history.sales.last()?.quarter() == quarter)
      else panic("no such home")
    track = track_of(home, value(home, homes) else panic("no valuation"))
    expect hidden_ranges(track.ranges, track.scale) == []
  }
}
