import ./samples { hamlet }

fn shifts_by(facet: Facet, from: Quarter, to: Quarter) -> List<Shift> {
  market = Market(hamlet(), Selection {}, 0)
  shifts(market, segments(market, hamlet(), facet), Period { from, to })
}

test "each group has its share of the sales at both ends, and its own price and index" {
  found = shifts_by(:neighborhood, 0, 1)
  expect found.map(it => it.group.label()) == ["Millside", "The Heights"]
  expect found.map(it => (it.before, it.after)) == [(0.75, 1.0 / 3.0), (0.25, 2.0 / 3.0)]
  expect found.map(it => it.typical_price) == [some(160), some(660)]
  expect found.map(it => it.growth?.to_fixed(2) else "none") == ["1.10", "1.10"]
}

test "a group whose own pairs don't reach the period has no growth" {
  expect shifts_by(:size, 0, 1).map(it => it.growth is none) == [true, false, false]
}

test "there's no shift to a quarter with no sales" { expect shifts_by(:size, 0, 3).is_empty() }
