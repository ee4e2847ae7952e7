import ../rules/homes { Home }
import ../rules/market { Market }
import ../rules/mix { segments }
import ../rules/samples { home_with }
import ../rules/selection { Selection }

// The axis runs from $100k to $160k, in 24 bins of $2,500, and is 12 bricks high.
test "sales in one bin are stacked, and each group goes on top of the last" {
  homes = [
    home_with([(0, 110_000), (3, 150_000)]),
    Home { ..home_with([(0, 112_000)]), id: 1, size: :large },
  ]
  split = segments(Market(homes, Selection {}, 0), homes, :size)
  bins = Bins(split, Period { from: 0, to: 1 })
  expect bins.paths(split, 0)
    == ["M16.92 100.00h3.67v-7.00h-3.67Z", "M16.92 91.67h3.67v-7.00h-3.67Z"]
  expect bins.paths(split, 1) == ["M83.58 100.00h3.67v-7.00h-3.67Z", ""]
}
