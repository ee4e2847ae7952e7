// What the page should say, worked out from the raw sales by the plain model. The figures in the
// page tests come from here. README.md says how to print them.
import ../rules/homes { Home, HomeSize, HomeType, Neighborhood, Sale }
import ../town/town { make_homes }
import ./entering { Note, is_doubtful, with_notes }
import ./plain {
  Fit, Resale, middle, prices_of, quarters, reached_from, resales_of, unrenovated_prices_of,
}
import ./writing { change, dollars, month_name, moved, percent, quarter_name, signed, thousands }

// A group's name in the address, and its label, for each of the three ways to split the homes.
pub const facets: List<List<(Text, Text)>> = [
  Neighborhood.all.map(it => (Text(it.name), Text(it.label))),
  HomeSize.all.map(it => (Text(it.name), Text(it.label))),
  HomeType.all.map(it => (Text(it.name), Text(it.label))),
]

fn group_names(home: Home) -> List<Text> {
  [home.neighborhood.name, home.size.name, home.home_type.name]
}

// One view of the dashboard. `homes` has only the selected ones.
pub type View {
  town: List<Home>,
  notes: List<Note>,
  homes: List<Home>,
  resales: List<Resale>,
  fit: Fit,
  start: Int,
  from: Int,
  to: Int,
}

// The query is as in the page's address, such as "homes=heights-condo&from=2022Q1&to=2023Q1".
pub fn View.new(query: Str, notes: [Note] = []) -> View {
  chosen = parameter(query, "homes").split('-').list()
  town = with_notes(make_homes(), notes)
  var homes = town
  for i, groups in facets {
    if groups.any(((name, _)) => chosen.has(name)) {
      homes.retain(home => chosen.has(group_names(home)[i]))
    }
  }

  resales = resales_of(homes)
  start = quarter_in(query, "start") else 0
  (from, to) = (quarter_in(query, "from") else 27, quarter_in(query, "to") else 31)
  View { town, notes, homes, fit: Fit(resales, start), resales, start, from, to }
}

fn parameter(query: Str, name: Str) -> Text {
  query.split('&').list().filter_map(part => part.strip_prefix("{name}=")).first() else ""
}

fn quarter_in(query: Str, name: Str) -> Int? {
  quarters.first_where(quarter => quarter_name(quarter).replace(" ", "") == parameter(query, name))
}

fn View.sale_count(self, quarter: Int) -> Int { prices_of(@homes, quarter, quarter).size }

fn View.median(self, quarter: Int) -> Int? { middle(prices_of(@homes, quarter, quarter)) }

fn View.median_growth(self, from: Int, to: Int) -> F64? {
  F64(try @median(to)) / F64(try @median(from))
}

fn View.level(self, quarter: Int) -> Text? {
  (100.0 * try @fit.growth(@start, quarter)).to_fixed(1)
}

pub fn View.tally(self) -> List<Text> {
  kept = @resales.filter(it => not it.is_renovated)
  counts = [
    @homes.size,
    prices_of(@homes, 0, 31).size,
    @resales.size,
    @fit.used.size,
    @resales.size - kept.size,
    kept.count(it => it.from == it.to),
    kept.count(it => it.from != it.to and not @fit.reached.has(it.to)),
  ]
  counts.map(count => count.with_commas())
}

fn View.base_price(self) -> F64 {
  F64(([@start] + quarters).filter_map(quarter => @median(quarter)).first() else panic("no sales"))
}

// The labels of the line that both series start from.
pub fn View.base_line(self) -> List<Text> { ["100", thousands(@base_price())] }

// Where the chart has the median and the index.
pub fn View.plotted(self, quarter: Int) -> List<Text> {
  median = @median(quarter).map(price => (100.0 * F64(price) / @base_price()).to_fixed(1))
  [median else "none", @level(quarter) else "none"]
}

// The band's edge, out along its bottom and back along its top, a stretch at a time. A stretch of
// one quarter is a bar, with four corners.
pub fn View.band(self) -> List<F64> {
  var edge = List<F64>(), tops = List<F64>()
  for quarter in 0..=32 {
    if @fit.range(@start, quarter) is some((low, high)) {
      edge.push(100.0 * low)
      tops.push(100.0 * high)
    } else {
      if tops.size == 1 { edge.extend([edge[edge.size - 1], tops[0]]) }
      edge.extend(tops.reversed())
      tops.clear()
    }
  }

  edge
}

pub fn View.readout(self, quarter: Int) -> List<Text> {
  sales = @sale_count(quarter).with_noun("sale", "sales")
  pairs = @fit.used.count(it => it.from == quarter or it.to == quarter).with_noun("pair", "pairs")
  [
    quarter_name(quarter),
    @median(quarter).map(price => "Median {dollars(price)}, of {sales}") else "No sales",
    @level(quarter).map(level => "Index {level}, with {pairs}") else "No index value",
  ]
}

// The note on the quarters that have no value, and its offer of a better start.
pub fn View.gaps(self) -> List<Text> {
  if @fit.reached.size == 32 { return [] }
  missing = (32 - @fit.reached.size).with_noun("quarter", "quarters")
  note = "No chain of pairs connects {missing} to {quarter_name(@start)}, so the index has no value there."
  best = quarters.sorted_by(start => -reached_from(start, @resales).size)[0]
  if reached_from(best, @resales).size == @fit.reached.size {
    [note]
  } else {
    [note, "Start in {quarter_name(best)}"]
  }
}

pub fn View.headline(self) -> List<Text> {
  [
    @median_growth(@from, @to).map(it => "The median {moved(it)}.")
      else "There's no median to compare.",
    @fit.growth(@from, @to).map(it => "The same homes {moved(it)}.")
      else "The index has no answer.",
  ]
}

// What the verdict and the mix say, or the heading in their place, if there are no sales to use.
pub fn View.lack_of_sales(self) -> List<Text> {
  set_aside = @notes
    .filter(note => note.kind == "set aside" and @homes.any(home => home.address == note.address))
    .map(note => note.month / 3)
  if prices_of(@homes, 0, 31).is_empty() {
    return ["No home like that has sold{if set_aside.is_empty() { "" } else { " at market" }}"]
  }

  empty_ends = [@from, @to].filter(quarter => @sale_count(quarter) == 0)
  if empty_ends.is_empty() { return [] }
  (sold, sales) = if empty_ends.any(quarter => set_aside.has(quarter)) {
    ("sold at market", "market sales")
  } else {
    ("sold", "sales")
  }

  [
    "Nothing {sold} in one of those two quarters. Try another period, or more homes.",
    "There's no mix to compare, since one end of this period had no {sales}.",
  ]
}

pub fn View.includes(self) -> List<Text> {
  own = @homes.flat_map(home => {
    @notes.filter(note => note.address == home.address).map(note => is_doubtful(note, [home]))
  })

  if own.is_empty() { return [] }
  checking = match own.count(it => it) {
    0 => Text("")
    1 => " 1 price needs checking."
    count => " {count.with_commas()} prices need checking."
  }

  ["Includes {own.size.with_commas()} of your entries.{checking}"]
}

fn View.gap(self, from: Int, to: Int) -> F64? {
  100.0 * (try @median_growth(from, to) - try @fit.growth(from, to))
}

pub fn View.figures(self) -> List<Text> {
  [
    [@from, @to].map(quarter => @median(quarter).map(dollars) else "none").join(" → "),
    [@from, @to].map(quarter => @level(quarter) else "none").join(" → "),
    @fit.range(@from, @to).map(((low, high)) => "{change(low)} to {change(high)}") else "unknown",
    @gap(@from, @to).map(gap => "{signed(gap)} points") else "unknown",
  ]
}

fn View.is_divergence(self, from: Int, to: Int) -> Bool {
  median = @median_growth(from, to) else return false
  index = @fit.growth(from, to) else return false
  (low, high) = @fit.range(from, to) else return false
  for sign in ["+", "−"] {
    is_sure = change(low).starts_with(sign) and change(high).starts_with(sign)
    if is_sure and not change(median).starts_with(sign) { return true }
  }

  max(median / index, index / median) >= 1.03 and (median < low or median > high)
}

// What the verdict on a period goes on to say about renovation.
pub fn View.renovation(self, from: Int, to: Int) -> Text {
  if not @is_divergence(from, to) { return "" }
  ends = [from, to].map(quarter => middle(unrenovated_prices_of(@homes, quarter)))
  [some(first), some(last)] = ends else {
    quarter = if ends[1] is none { to } else { from }
    return " Every home sold in {quarter_name(quarter)} had been renovated."
  }

  (some(all_first), some(all_last), some(index)) =
    (@median(from), @median(to), @fit.growth(from, to)) else panic("a divergence has its figures")
  growth = F64(last) / F64(first)
  (before, after) = (F64(all_last) / F64(all_first) - index, growth - index)

  // On one side of the index, the gain can be exactly two points, so whole numbers decide.
  is_nearer = if before * after > 0.0 {
    after.abs() < before.abs()
      and 50 * (all_last * first - last * all_first).abs() >= all_first * first
  } else {
    before.abs() - after.abs() >= 0.02
  }

  if not is_nearer { return "" }
  " Renovated homes are part of the gap. Without them, the median {moved(growth)}."
}

pub fn View.divergences(self) -> List<Text> {
  var left = List<(Int, Int, F64)>(), picked = List<(Int, Int, F64)>()
  for to in quarters {
    for from in max(to - 4, 0)..to {
      if @is_divergence(from, to) and @gap(from, to) is some(gap) { left.push((from, to, gap)) }
    }
  }

  for _ in 0..3 {
    (from, to, gap) = left.max_by(it => it.2.abs()) else break
    picked.push((from, to, gap))
    left.retain(it => it.1 <= from or it.0 >= to)
  }

  picked
    .sorted_by(it => it.0)
    .map(it => "{quarter_name(it.0)} to {quarter_name(it.1)} {signed(it.2)}")
}

// The labels and homes of the groups that ever had a sale. `facet` is a place in `facets`.
fn View.groups(self, facet: Int) -> List<(Text, List<Home>)> {
  facets[facet]
    .map(((name, label)) => (label, @homes.filter(home => group_names(home)[facet] == name)))
    .filter(((_, homes)) => not prices_of(homes, 0, 31).is_empty())
}

// How many sales each group had in a quarter, as the bricks and the ribbon show.
pub fn View.sales_by_group(self, facet: Int, quarter: Int) -> List<Int> {
  @groups(facet).map(((_, homes)) => Int(prices_of(homes, quarter, quarter).size))
}

pub fn View.mix_rows(self, facet: Int) -> List<Text> {
  if @sale_count(@from) == 0 or @sale_count(@to) == 0 { return [] }
  @groups(facet).map(((label, homes)) => {
    typical = middle(prices_of(homes, @from, @to)).map(it => thousands(F64(it))) else "no sales"
    shares =
      [@from, @to].map(it => percent(F64(prices_of(homes, it, it).size) / F64(@sale_count(it))))
    growth = Fit(resales_of(homes), @start).growth(@from, @to).map(change) else "no index"
    [label, typical, shares.join(" → "), growth].join(" | ")
  })
}

// The title and the marker of each histogram.
pub fn View.histograms(self) -> List<Text> {
  [@from, @to].flat_map(quarter => [
    "{quarter_name(quarter)} {@sale_count(quarter).with_noun("sale", "sales")}",
    "Median {thousands(F64(@median(quarter) else 0))}",
  ])
}

// The four lists of pairs. Each pair has its share of the weight, if it's behind the estimate.
fn View.shelves(self) -> List<List<(Resale, F64?)>> {
  var shelves = List.filled(4, List<(Resale, F64?)>())
  if @fit.growth(@from, @to) is not none {
    for i, influence in @fit.influences(@from, @to) {
      resale = @fit.used[i]
      shelves[Int(resale.to < @from or resale.from > @to)].push((resale, some(influence)))
    }
  }

  for resale in @resales.filter(it => it.to >= @from and it.from <= @to) {
    if resale.is_renovated {
      shelves[2].push((resale, none))
    } else if resale.from == resale.to or not @fit.reached.has(resale.to) {
      shelves[3].push((resale, none))
    }
  }

  shelves
}

pub fn View.pair_counts(self) -> List<Text> { @shelves().map(shelf => shelf.size.with_commas()) }

pub fn View.weight(self, shelf: Int) -> Text { percent(@shelves()[shelf].sum(it => it.1 else 0.0)) }

// The first page of a list, in the order that it opens in, or else from the biggest fall.
pub fn View.pair_rows(self, shelf: Int, is_by_change: Bool = false) -> List<Text> {
  sorted = @shelves()[shelf].sorted_by(((resale, influence)) => {
    if is_by_change { resale.growth() } else { -(influence?.round_to(10) else resale.growth()) }
  })

  sorted[..min(sorted.size, 10)].map(((resale, influence)) => @pair_row(resale, influence))
}

fn View.pair_row(self, resale: Resale, influence: F64?) -> Text {
  home = @town.first_where(home => home.id == resale.home_id) else panic("no such home")
  reason = if resale.is_renovated {
    "Renovated"
  } else if resale.from == resale.to {
    "Same quarter"
  } else {
    "Not chained"
  }

  [
    "{home.address} {home.neighborhood.label} · {home.home_type.label} · {home.size.label}",
    "{dollars(resale.bought.price)} {month_name(resale.bought.month)}{@marks(home, resale.bought)}",
    "{dollars(resale.sold.price)} {month_name(resale.sold.month)}{@marks(home, resale.sold)}",
    change(resale.growth()),
    @fit.growth(resale.from, resale.to).map(change) else "none",
    influence.map(it => "{(100.0 * it).to_fixed(2)}%") else reason,
  ].join(" | ")
}

fn View.marks(self, home: Home, sale: Sale) -> Text {
  note = @notes.first_where(
    it => it.address == home.address and it.month == sale.month and it.kind != "renovation"
  ) else return ""
  recorded = make_homes()[home.id].history.sales.first_where(it => it.month == sale.month)
  origin = recorded.map(it => " Corrected from {dollars(it.price)}") else " Entered"
  if is_doubtful(note, [home]) { "{origin} Check this price" } else { origin }
}

// A home that has sold, and its neighborhood's index from the quarter of its last sale.
pub type Lookup { home: Home, last: Sale, fit: Fit }

pub fn Lookup.new(address: Str, notes: [Note] = []) -> Lookup {
  town = with_notes(make_homes(), notes)
  home = town.first_where(home => home.address == address) else panic("no such home")
  last = home.history.sales.last() else panic("it has never sold")
  neighbors = town.filter(other => other.neighborhood == home.neighborhood)
  Lookup { home, last, fit: Fit(resales_of(neighbors), last.month / 3) }
}

pub fn Lookup.worth_in(self, quarter: Int) -> F64? {
  F64(@last.price) * try @fit.growth(@last.month / 3, quarter)
}

pub fn Lookup.worth(self) -> List<Text> {
  (price, sold) = (F64(@last.price), @last.month / 3)
  var lines: List<Text> = [dollars(@last.price), month_name(@last.month)]
  if sold == 31 { return lines }
  if @worth_in(31) is some(worth) { lines.push(thousands(worth)) }
  if @fit.range(sold, 31, is_one_home: true) is some((low, high)) {
    lines.push("95% range {thousands(price * low)} to {thousands(price * high)}")
  }

  lines
}

// What the neighborhood's index did over the last year.
pub fn Lookup.neighbors(self) -> Text {
  "{@home.neighborhood.label}, which {moved(@fit.growth(27, 31) else panic("no value"))}"
}

pub fn Lookup.record(self) -> List<Text> {
  resales = resales_of([@home])
  var lines = @home.history.renovations.map(month => (month, Text("Renovated")))
  for i, sale in @home.history.sales {
    var line = "Sold for {dollars(sale.price)}"
    if resales.get(i - 1) is some(resale) {
      line.add(" {change(resale.growth())} since {month_name(resale.bought.month)}")
      if resale.is_renovated {
        line.add(". Excluded for renovation.")
      } else if resale.from == resale.to {
        line.add(". Unused, as it's within one quarter.")
      }
    }

    lines.push((sale.month, line))
  }

  lines.sorted_by(it => it.0).map(((month, line)) => "{month_name(month)} {line}")
}
