// Finds the quarters that a chain of pairs connects to the starting quarter.
import ./calendar { Quarter, quarter_count }
import ./pairs { Pair }

// A pair links the quarters of its two sales, in both directions, unless it spans a renovation.
// This says whether a chain of at most `links` such pairs leads from `start` to `quarter`.
pub spec fn is_within(pairs: [Pair], start: Quarter, quarter: Quarter, links: Int) -> Bool {
  decreases links

  if quarter == start { return true }
  if links <= 0 { return false }
  any pair in pairs {
    not pair.is_renovated
      and ((pair.to() == quarter and is_within(pairs, start, pair.from(), links - 1))
        or (pair.from() == quarter and is_within(pairs, start, pair.to(), links - 1)))
  }
}

pub spec data Length { links: Int }

pub spec fn is_chained(pairs: [Pair], start: Quarter, quarter: Quarter) -> Bool {
  any length: Length { is_within(pairs, start, quarter, length.links) }
}

// It's true for each quarter that's in the set.
pub type QuarterSet = [Bool; quarter_count]

pub fn chained_quarters(pairs: [Pair], start: Quarter) -> QuarterSet {
  claim every quarter: Quarter { result[quarter] == is_chained(pairs, start, quarter) }

  var reached = [false; quarter_count]
  reached[start] = true
  loop {
    // A quarter is only added once a chain leads to it.
    invariant every quarter: Quarter {
      if reached[quarter] { is_chained(pairs, start, quarter) }
    }

    pair = pairs.first_where(pair => leads_out(pair, reached)) else break
    proof chain_grows(pairs, start, pair)
    reached[pair.from()] = true
    reached[pair.to()] = true
  }

  prove every quarter: Quarter {
    every length: Length {
      if is_within(pairs, start, quarter, length.links) { reached[quarter] }
    }
  } by {
    none_is_missed(pairs, start, reached, quarter, length.links)
  }

  reached
}

// Whether the pair links a quarter that's been reached to one that hasn't.
fn leads_out(pair: Pair, reached: QuarterSet) -> Bool {
  not pair.is_renovated and reached[pair.from()] != reached[pair.to()]
}

// A chain that reaches either end of a pair can go on to the other.
proof fn chain_grows(pairs: [Pair], start: Quarter, pair: Pair) {
  require pairs.has(pair) and not pair.is_renovated
  claim is_chained(pairs, start, pair.from()) == is_chained(pairs, start, pair.to())

  prove every length: Length {
    if is_within(pairs, start, pair.from(), length.links) {
      is_within(pairs, start, pair.to(), Length { links: max(length.links, 0) + 1 }.links)
    }
  }

  prove every length: Length {
    if is_within(pairs, start, pair.to(), length.links) {
      is_within(pairs, start, pair.from(), Length { links: max(length.links, 0) + 1 }.links)
    }
  }
}

// Once no pair leads out of the quarters reached, no chain of any length does.
proof fn none_is_missed(
  pairs: [Pair],
  start: Quarter,
  reached: QuarterSet,
  quarter: Quarter,
  links: Int,
) {
  require reached[start] and every pair in pairs { not leads_out(pair, reached) }
  decreases links
  claim if is_within(pairs, start, quarter, links) { reached[quarter] }

  if links > 0 {
    prove every other: Quarter {
      if is_within(pairs, start, other, links - 1) { reached[other] }
    } by {
      none_is_missed(pairs, start, reached, other, links - 1)
    }
  }
}
