// Lays out a histogram in which every sale is a brick, stacked by its group.
import ../rules/calendar { Quarter }
import ../rules/homes { Price }
import ../rules/mix { Segment }
import ../rules/period { Period }
import ./plot { Scale }

const bins_per_tick = 8
const log_bins = 64

// Both ends of the period share these, so that their histograms can be compared.
pub type Bins { pub readonly scale: Scale, count: Size, tallest: Size }

pub fn Bins.new(segments: [Segment], period: Period) -> Bins {
  ends = [period.from, period.to].map(quarter => segments.flat_map(it => it.prices[quarter]))
  scale = Scale.fitting(ends.flat_map(prices => prices.map(price => F64(price))), 20_000.0)

  count = if scale.is_log { log_bins } else { (scale.ticks.size - 1) * bins_per_tick }

  // The least height keeps a few sales from being drawn as towers.
  var bins = Bins { scale, count, tallest: 12 }
  for prices in ends {
    var heights = List.filled(bins.count, Size(0))
    for price in prices { heights[bins.bin_of(price)] += 1 }
    bins.tallest = max(bins.tallest, heights.max() else panic("an axis has a bin"))
  }

  bins
}

pub fn Bins.x_of(self, price: F64) -> F64 { @scale.along(price, 100.0) }

// A log scale can end on a price, which then goes in the last bin.
fn Bins.bin_of(self, price: Price) -> Int {
  min(@scale.along(F64(price), F64(@count)).floor().to_int_clamped(), @count - 1)
}

// Returns an SVG path for each segment, which has a brick for each of its sales in the quarter.
pub fn Bins.paths(self, segments: [Segment], quarter: Quarter) -> List<Text> {
  var heights = List.filled(@count, 0), paths = List<Text>()
  for segment in segments {
    var path = ""
    for price in segment.prices[quarter] {
      bin = @bin_of(price)
      path.add(@brick(bin, heights[bin]))
      heights[bin] += 1
    }

    paths.push(path)
  }

  paths
}

fn Bins.brick(self, bin: Int, row: Int) -> Text {
  (width, height) = (100.0 / F64(@count), 100.0 / F64(@tallest))
  (left, bottom) = ((F64(bin) + 0.06) * width, 100.0 - F64(row) * height)
  (across, up) = ((0.88 * width).to_fixed(2), (0.84 * height).to_fixed(2))
  "M{left.to_fixed(2)} {bottom.to_fixed(2)}h{across}v-{up}h-{across}Z"
}
