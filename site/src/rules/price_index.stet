// The quarterly index, and which pairs it may be fitted from.
import ./calendar { Quarter }
import ./chains { QuarterSet, chained_quarters, is_chained }
import ./pairs { Pair }
import ./regression { Estimate, Regression }

// What became of a pair. Two sales in one quarter say nothing about a change between quarters.
pub type Role = used | renovated | same_quarter | unchained

// The regression is private, so a number for a quarter can only come from the methods here.
pub type PriceIndex { pub readonly start: Quarter, chained: QuarterSet, regression: Regression }

// Whether an index of these pairs has to be fitted to this one.
pub spec fn is_usable(pair: Pair, pairs: [Pair], start: Quarter) -> Bool {
  not pair.is_renovated and pair.from() != pair.to() and is_chained(pairs, start, pair.from())
}

// Whether this is the index of just these pairs. It covers the quarters that they chain to the
// start, and its regression was given each usable one, once, and nothing else.
pub spec fn PriceIndex.is_built_from(self, pairs: [Pair], start: Quarter) -> Bool {
  @start == start
    and pairs.size <= Size.max_items()  // A proof's lists have no limit, but the regression's do.
    and (every quarter: Quarter { @covers(quarter) == is_chained(pairs, start, quarter) })
    and identical(
      @regression,
      Regression(pairs.filter(pair => is_usable(pair, pairs, start)), start),
    )
}

pub fn PriceIndex.new(pairs: [Pair], start: Quarter) -> PriceIndex {
  claim result.is_built_from(pairs, start)

  chained = chained_quarters(pairs, start)
  used = pairs.filter(pair => role_among(chained, pair) is :used)
  PriceIndex { start, chained, regression: Regression(used, start) }
}

pub fn PriceIndex.covers(self, quarter: Quarter) -> Bool { @chained[quarter] }

pub fn PriceIndex.role_of(self, pair: Pair) -> Role {
  claim (result is :renovated) == pair.is_renovated
  claim (result is :same_quarter) == (not pair.is_renovated and pair.from() == pair.to())
  claim (result is :used)
    == (not pair.is_renovated and pair.from() != pair.to() and @covers(pair.from()))

  role_among(@chained, pair)
}

fn role_among(chained: QuarterSet, pair: Pair) -> Role {
  if pair.is_renovated { return :renovated }
  if pair.from() == pair.to() { return :same_quarter }
  if chained[pair.from()] { :used } else { :unchained }
}

// The index is 100 in its starting quarter.
pub fn PriceIndex.level(self, quarter: Quarter) -> F64? {
  claim (result is not none) == @covers(quarter)

  if not @covers(quarter) { return none }
  100.0 * @regression.estimate(@start, quarter, false).growth
}

pub fn PriceIndex.change(self, from: Quarter, to: Quarter, is_one_home: Bool = false) -> Estimate? {
  claim (result is not none) == (@covers(from) and @covers(to))

  if not @covers(from) or not @covers(to) { return none }
  @regression.estimate(from, to, is_one_home)
}

// How much the pair counts toward `change(from, to)`. It's none if the pair takes no part in that.
pub fn PriceIndex.weight(self, pair: Pair, from: Quarter, to: Quarter) -> F64? {
  claim (result is not none) == (@role_of(pair) is :used and @covers(from) and @covers(to))

  if @role_of(pair) is not :used or not @covers(from) or not @covers(to) { return none }
  @regression.weight(pair, from, to)
}

// The brief's rule, from end to end: a quarter has a value just when a chain of pairs reaches it.
pub proof fn only_chained_quarters_have_values(pairs: [Pair], start: Quarter, quarter: Quarter) {
  claim if PriceIndex(pairs, start).level(quarter) returns level {
    (level is not none) == is_chained(pairs, start, quarter)
  }
}
