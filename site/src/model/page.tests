// Compares the page with the plain model, in each view that the other page tests take figures from.
import test_tabs { css, open_tab }
import ../reading { path_levels, plotted }
import ./figures { View }
import ./plain { quarters }
import ./writing { quarter_name }

with test_tabs

const queries: List<Text> = [
  "",
  "start=2023Q1",
  "from=2020Q2&to=2022Q1",
  "from=2022Q1&to=2023Q1",
  "homes=heights",
  "homes=heights-condo",
  "homes=heights-townhouse",
  "homes=heights-millside-large-detached",
  "homes=millside&from=2024Q4&to=2025Q2",
  "homes=wharf",
  "homes=wharf&start=2022Q3",
  "homes=wharf&from=2019Q1&to=2026Q4",
]

test "the tally, the headline and the chart are the model's" {
  set_time_limit(120s)
  query = each(queries)
  (tab, model) = (open_tab("/?{query}"), View(query))
  expect tab.texts(css(".tally dd")) == model.tally()
  expect tab.texts(css(".headline h2 span")) == model.headline()
  expect tab.texts(css(".figures dd")) == model.figures()
  expect tab.texts(css(".divergences button")) == model.divergences()
  expect tab.texts(css(".gaps > *")) == model.gaps()
  expect tab.texts(css(".gridline.base span")) == model.base_line()
  for quarter in quarters {
    name = quarter_name(quarter)
    expect [plotted(tab, "median", name), plotted(tab, "index", name)] == model.plotted(quarter)
  }

  // A path's points are rounded, and then so is what's read from them.
  (drawn, band) = (path_levels(tab, ".band.index").filter_map(it => it.to_float()), model.band())
  expect drawn.size == band.size
  for i, level in band { expect (drawn[i] - level).abs() < 0.07 }

  box = tab.bounding_box(css(".brush-layer"))
  tab.point_at(css(".brush-layer"), box.width * 16.5 / 32.0, 100.0)
  expect tab.texts(css(".readout > *")) == model.readout(16)
}
