// Compares the page with the plain model, in each view that the other page tests take figures from.
import random
import test_tabs { css, open_tab, role }
import ../driving { choose_period, open_file, open_home, open_sheet, point }
import ../reading { key_figures, path_levels, plotted, record, shapes, table_rows }
import ../town/town { make_homes }
import ./entering { Note, file_of, is_taken, recorded_notes }
import ./figures { Lookup, View }
import ./plain { quarters }
import ./writing { quarter_name }

with test_tabs

const queries: List<Text> = [
  "",
  "start=2023Q1",
  "from=2019Q1&to=2019Q4",
  "from=2020Q2&to=2022Q1",
  "from=2022Q1&to=2023Q1",
  "homes=heights",
  "homes=heights-condo",
  "homes=heights-condo&from=2025Q1&to=2026Q2",
  "homes=heights-townhouse",
  "homes=heights-millside-large-detached",
  "homes=millside&from=2024Q4&to=2025Q2",
  "homes=millside-medium-condo",
  "homes=wharf",
  "homes=wharf&start=2022Q3",
  "homes=wharf&from=2019Q1&to=2026Q4",
]

test "the tally, the headline and the chart are the model's" {
  set_time_limit(120s)
  query = each(queries)
  (tab, model) = (open_tab("/?{query}"), View(query))
  expect tab.texts(css(".tally dd")) == model.tally()
  expect tab.texts(css(".headline h2 span")) == model.headline()
  expect key_figures(tab) == model.figures()
  expect tab.texts(css(".divergences button")) == model.divergences()
  expect tab.texts(css(".gaps > *")) == model.gaps()
  expect tab.texts(css(".gridline.base span")) == model.base_line()
  for quarter in quarters {
    name = quarter_name(quarter)
    expect [plotted(tab, "median", name), plotted(tab, "index", name)] == model.plotted(quarter)
  }

  // A path's points are rounded, and then so is what's read from them.
  (drawn, band) = (path_levels(tab, ".band.index").filter_map(it => it.to_float()), model.band())
  expect drawn.size == band.size
  for i, level in band { expect (drawn[i] - level).abs() < 0.07 }

  point(tab, 16)
  expect tab.texts(css(".readout > *")) == model.readout(16)
}

test "the mix is the model's, however the sales are split" {
  set_time_limit(120s)
  query = each(queries)
  (tab, model) = (open_tab("/?{query}"), View(query))
  for facet in 0..3 {
    tab.click(css(".mix [role=tab]:nth-child({facet + 1})"))
    rows = model.mix_rows(facet)
    expect tab.count(css(".shifts tbody tr")) == rows.size
    if rows.is_empty() { continue }
    expect table_rows(tab, ".shifts") == rows
    expect tab.texts(css(".histogram > p")) == model.histograms()
    for i, count in model.sales_by_group(facet, model.to) {
      expect shapes(tab, ".histogram:nth-child(2) path:nth-child({i + 1})").size == count
    }
  }
}

test "the lists of pairs are the model's" {
  set_time_limit(120s)
  query = each(queries)
  (tab, model) = (open_tab("/?{query}"), View(query))
  expect tab.texts(css(".pairs [role=tab] b")) == model.pair_counts()
  for shelf in 0..4 {
    rows = model.pair_rows(shelf)
    if rows.is_empty() { continue }
    tab.click(css(".pairs [role=tab]:nth-child({shelf + 1})"))
    expect table_rows(tab, ".pair-rows") == rows
    if shelf < 2 {
      weight = model.weight(shelf)
      words = if weight == "0%" { "and carry next to none of" } else { "They carry {weight} of" }
      expect tab.has_text(css(".pairs"), words)
      tab.click(role(:button, "Change"))
      expect table_rows(tab, ".pair-rows") == model.pair_rows(shelf, is_by_change: true)
    }
  }
}

test "a home's worth and its record are the model's" {
  address = each("20 Spindle Way", "5 Ridge Road", "24 Beacon Hill", "19 Weaver Row", "68 Ropewalk")
  (tab, model) = (open_sheet(address), Lookup(address))
  expect tab.texts(css(".worth dd")) == model.worth()
  expect tab.has_text(css(".neighbors"), model.neighbors())
  expect record(tab) == model.record()
}

// One entry each for as many homes. One price in fifty is the lowest or the highest allowed.
fn any_notes(count: Int) -> List<Note> {
  var rng = random.new(14), homes = make_homes(), notes = List<Note>()
  rng.shuffle(edit homes)
  for home in homes[..count] {
    loop {
      kind = ["sale", "renovation", "correction"][rng.below(3)]
      usual = (home.history.sales.first()?.price else 400_000) + 500 * rng.below(100)
      price = if rng.chance(0.02) { [10_000, 10_000_000][rng.below(2)] } else { usual }
      month = rng.below(96)
      note = Note {
        address: home.address,
        kind,
        month,
        price: if kind == "renovation" { 0 } else { price },
      }

      if kind != "correction" and rng.chance(0.95) { continue }
      if is_taken(note, [home], []) {
        notes.push(note)
        break
      }
    }
  }

  notes
}

test "with entries, up to the most that there can be, the page is the model's" {
  set_time_limit(300s)
  (count, query) = each(
    (5000, ""),
    (1000, "homes=wharf&from=2020Q1&to=2024Q1"),
    (1000, "homes=heights-townhouse&start=2023Q1"),
  )
  notes = any_notes(count)
  (tab, model) = (open_tab("/?{query}"), View(query, notes: notes))
  expect open_file(tab, file_of(notes)) == ["Added {count.with_commas()} entries. Skipped 0."]
  tab.reload()
  expect tab.texts(css(".tally dd")) == model.tally()
  expect tab.texts(css(".headline h2 span")) == model.headline()
  expect tab.texts(css(".includes")) == model.includes()
  expect key_figures(tab) == model.figures()
  expect tab.texts(css(".divergences button")) == model.divergences()
  expect tab.texts(css(".gaps > *")) == model.gaps()
  tab.click(css(".mix [role=tab]:nth-child(3)"))
  expect table_rows(tab, ".shifts") == model.mix_rows(2)
  expect tab.texts(css(".histogram > p")) == model.histograms()
  expect tab.texts(css(".pairs [role=tab] b")) == model.pair_counts()
  for shelf in 0..3 {
    tab.click(css(".pairs [role=tab]:nth-child({shelf + 1})"))
    expect table_rows(tab, ".pair-rows") == model.pair_rows(shelf)
  }

  open_home(tab, "20 Spindle Way")
  expect tab.texts(css(".worth dd")) == Lookup("20 Spindle Way", notes: notes).worth()
}

test "with thousands of sales set aside, alone or among other entries, the page is the model's" {
  set_time_limit(300s)
  var rng = random.new(17), sales = recorded_notes(make_homes()).filter(it => it.kind == "sale")
  rng.shuffle(edit sales)
  others = any_notes(each(0, 2500))
  notes =
    others + sales[..5000 - others.size].map(sale => Note { ..sale, kind: "set aside", price: 0 })
  (tab, model) = (open_tab("/"), View("", notes: notes))
  expect open_file(tab, file_of(notes)) == ["Added 5,000 entries. Skipped 0."]
  expect tab.texts(css(".tally dd")) == model.tally()
  expect key_figures(tab) == model.figures()
  expect tab.texts(css(".includes")) == model.includes()
  expect table_rows(tab, ".shifts") == model.mix_rows(0)
  expect table_rows(tab, ".pair-rows") == model.pair_rows(0)
  open_home(tab, "20 Spindle Way")
  expect tab.texts(css(".worth dd")) == Lookup("20 Spindle Way", notes: notes).worth()
}

// The Heights' condos sold 32 times, so a quarter may have no sale, one or several.
test "whichever sales are set aside, the page says that nothing sold just as the model does" {
  set_time_limit(120s)
  var rng = random.new(4)
  (homes, share) = each(("heights-condo", 0.5), ("heights-condo", 1.0), ("wharf-detached", 0.5))
  heights = make_homes().filter(home => home.neighborhood is :heights)
  sales = recorded_notes(heights).filter(it => it.kind == "sale" and rng.chance(share))
  notes = sales.map(sale => Note { ..sale, kind: "set aside", price: 0 })
  tab = open_tab("/?homes={homes}")
  expect open_file(tab, file_of(notes))[0].starts_with("Added")
  if tab.count(css(".empty")) > 0 {
    expect tab.texts(css(".empty h2")) == View("homes={homes}", notes: notes).lack_of_sales()
    return
  }

  var seen = Set<List<Text>>()
  for from in 0..31 {
    ends = [from, from + 1 + rng.below(31 - from)].map(quarter => quarter_name(quarter))
    choose_period(tab, ends[0], ends[1])
    query = "homes={homes}&from={ends[0]}&to={ends[1]}".replace(" ", "")
    said = tab.texts(css(".verdict, .mix p"))
      .filter(it => it.contains("Nothing") or it.contains("no mix"))
    expect said == View(query, notes: notes).lack_of_sales()
    seen.add(said)
  }

  expect seen.size == 3
}
