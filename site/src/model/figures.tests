// What the page should say, worked out from the raw sales by the plain model. The figures in the
// page tests come from here. README.md says how to print them.
import ../rules/homes { Home, HomeSize, HomeType, Neighborhood }
import ../town/town { make_homes }
import ./plain { Fit, Resale, middle, prices_of, quarters, reached_from, resales_of }
import ./writing { change, dollars, month_name, moved, percent, quarter_name, signed, thousands }

// A group's name in the address, and its label, for each of the three ways to split the homes.
pub const facets: List<List<(Text, Text)>> = [
  Neighborhood.all.map(it => (Text(it.name), Text(it.label))),
  HomeSize.all.map(it => (Text(it.name), Text(it.label))),
  HomeType.all.map(it => (Text(it.name), Text(it.label))),
]

fn group_names(home: Home) -> List<Text> { [home.neighborhood.name, home.size.name, home.home_type.name] }

// One view of the dashboard. `homes` has only the selected ones.
pub type View { town: List<Home>, homes: List<Home>, resales: List<Resale>, fit: Fit, start: Int, from: Int, to: Int }

// The query is as in the page's address, such as "homes=heights-condo&from=2022Q1&to=2023Q1".
pub fn View.new(query: Str) -> View {
  chosen = parameter(query, "homes").split('-').list()
  town = make_homes()
  var homes = town
  for i, groups in facets {
    if groups.any(((name, _)) => chosen.has(name)) { homes.retain(home => chosen.has(group_names(home)[i])) }
  }

  resales = resales_of(homes)
  start = quarter_in(query, "start") else 0
  (from, to) = (quarter_in(query, "from") else 27, quarter_in(query, "to") else 31)
  View { town, homes, fit: Fit(resales, start), resales, start, from, to }
}

fn parameter(query: Str, name: Str) -> Text {
  query.split('&').list().filter_map(part => part.strip_prefix("{name}=")).first() else ""
}

fn quarter_in(query: Str, name: Str) -> Int? {
  quarters.first_where(quarter => quarter_name(quarter).replace(" ", "") == parameter(query, name))
}

fn View.sale_count(self, quarter: Int) -> Int { prices_of(@homes, quarter, quarter).size }

fn View.median(self, quarter: Int) -> Int? { middle(prices_of(@homes, quarter, quarter)) }

fn View.median_growth(self, from: Int, to: Int) -> F64? { F64(try @median(to)) / F64(try @median(from)) }

fn View.level(self, quarter: Int) -> Text? { (100.0 * try @fit.growth(@start, quarter)).to_fixed(1) }

pub fn View.tally(self) -> List<Text> {
  kept = @resales.filter(it => not it.is_renovated)
  counts = [
    @homes.size, prices_of(@homes, 0, 31).size, @resales.size, @fit.used.size, @resales.size - kept.size,
    kept.count(it => it.from == it.to), kept.count(it => it.from != it.to and not @fit.reached.has(it.to)),
  ]
  counts.map(count => count.with_commas())
}

fn View.base_price(self) -> F64 {
  F64(([@start] + quarters).filter_map(quarter => @median(quarter)).first() else panic("no sales"))
}

// The labels of the line that both series start from.
pub fn View.base_line(self) -> List<Text> { ["100", thousands(@base_price())] }

// Where the chart has the median and the index.
pub fn View.plotted(self, quarter: Int) -> List<Text> {
  median = @median(quarter).map(price => (100.0 * F64(price) / @base_price()).to_fixed(1))
  [median else "none", @level(quarter) else "none"]
}

// The band's edge, out along its bottom and back along its top, a stretch at a time.
pub fn View.band(self) -> List<F64> {
  var edge = List<F64>(), tops = List<F64>()
  for quarter in 0..=32 {
    if @fit.range(@start, quarter) is some((low, high)) {
      edge.push(100.0 * low)
      tops.push(100.0 * high)
    } else {
      edge.extend(tops.reversed())
      tops.clear()
    }
  }

  edge
}

pub fn View.readout(self, quarter: Int) -> List<Text> {
  sales = @sale_count(quarter).with_noun("sale", "sales")
  pairs = @fit.used.count(it => it.from == quarter or it.to == quarter).with_noun("pair", "pairs")
  [
    quarter_name(quarter),
    @median(quarter).map(price => "Median {dollars(price)}, of {sales}") else "No sales",
    @level(quarter).map(level => "Index {level}, with {pairs}") else "No index value",
  ]
}

// The note on the quarters that have no value, and its offer of a better start.
pub fn View.gaps(self) -> List<Text> {
  if @fit.reached.size == 32 { return [] }
  missing = (32 - @fit.reached.size).with_noun("quarter", "quarters")
  note = "No chain of pairs connects {missing} to {quarter_name(@start)}, so the index has no value there."
  best = quarters.sorted_by(start => -reached_from(start, @resales).size)[0]
  if reached_from(best, @resales).size == @fit.reached.size { [note] } else { [note, "Start in {quarter_name(best)}"] }
}

pub fn View.headline(self) -> List<Text> {
  [
    @median_growth(@from, @to).map(it => "The median {moved(it)}.") else "There's no median to compare.",
    @fit.growth(@from, @to).map(it => "The same homes {moved(it)}.") else "The index has no answer.",
  ]
}

fn View.gap(self, from: Int, to: Int) -> F64? {
  100.0 * (try @median_growth(from, to) - try @fit.growth(from, to))
}

pub fn View.figures(self) -> List<Text> {
  [
    [@from, @to].map(quarter => @median(quarter).map(dollars) else "none").join(" → "),
    [@from, @to].map(quarter => @level(quarter) else "none").join(" → "),
    @fit.range(@from, @to).map(((low, high)) => "{change(low)} to {change(high)}") else "unknown",
    @gap(@from, @to).map(gap => "{signed(gap)} points") else "unknown",
  ]
}

pub fn View.divergences(self) -> List<Text> {
  var left = List<(Int, Int, F64)>(), picked = List<(Int, Int, F64)>()
  for to in quarters {
    for from in max(to - 4, 0)..to {
      median = @median_growth(from, to) else continue
      index = @fit.growth(from, to) else continue
      (low, high) = @fit.range(from, to) else continue
      is_apart = max(median / index, index / median) >= 1.03 and (median < low or median > high)
      if is_apart { left.push((from, to, 100.0 * (median - index))) }
    }
  }

  for _ in 0..3 {
    (from, to, gap) = left.max_by(it => it.2.abs()) else break
    picked.push((from, to, gap))
    left.retain(it => it.1 <= from or it.0 >= to)
  }

  picked.sorted_by(it => it.0).map(it => "{quarter_name(it.0)} to {quarter_name(it.1)} {signed(it.2)}")
}
