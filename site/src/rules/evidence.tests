import ./calendar { Month }
import ./homes { Home }
import ./samples { home_with }
import ./selection { Selection }

fn resold(bought: Month, sold: Month, renovations: [Month] = []) -> Home {
  home_with([(bought, 100), (sold, 110)], renovations)
}

// Quarters 0 to 3 are chained, and 1 and 2 are joined both directly and by way of 0.
fn sample() -> Market {
  homes = [
    resold(3, 6), resold(0, 3), resold(0, 6), resold(0, 9), resold(9, 12),
    resold(3, 6, [4]), resold(9, 12, [10]), resold(3, 4), resold(15, 18),
  ]
  Market(homes, Selection {}, 0)
}

fn spans(shelf: Shelf, period: Period) -> Text {
  pairs_on(shelf, sample(), period).map(pair => "{pair.from()}-{pair.to()}").join(" ")
}

test "each pair goes on its shelf" {
  expect Shelf.all.map(shelf => spans(shelf, Period { from: 1, to: 2 }))
    == ["1-2 0-1 0-2 0-3", "3-4", "1-2", "1-1"]
}

test "a period with no estimate lists only what was kept out" {
  expect Shelf.all.map(shelf => spans(shelf, Period { from: 4, to: 5 })) == ["", "", "3-4", "5-6"]
}

// The direct pair has a weight of two thirds, and the two that go round have a third each.
test "a direct pair counts for most, and a dead end for nothing" {
  found = exhibits(:inside, sample(), Period { from: 1, to: 2 })
  expect found.map(it => it.influence.to_fixed(2)) == ["0.50", "0.25", "0.25", "0.00"]
}
