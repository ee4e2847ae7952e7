const tens = Scale { ticks: [0.0, 5.0, 10.0] }

test "an axis has round ticks, and leaves room round its values" {
  expect Scale.around([95.0, 161.0], 5.0).ticks == [80.0, 100.0, 120.0, 140.0, 160.0, 180.0]
  expect Scale.around([100.0], 5.0).ticks == [95.0, 100.0, 105.0]
}

test "an axis is a log scale just when something is over ten times something else" {
  expect Scale.fitting([50.0, 500.0], 5.0) == Scale.around([50.0, 500.0], 5.0)
  expect Scale.fitting([50.0, 501.0], 5.0).ticks == [50.0, 100.0, 200.0, 500.0, 1000.0]
  prices = Scale.fitting([10_000.0, 10_000_000.0], 5.0)
  expect prices.ticks == [1e4, 1e5, 1e6, 1e7] and prices.y_of(1e5).is_near(66.67, 0.01)
}

test "a log scale has its values and a few ticks, however far apart they are" (a: i8, b: i8) {
  values = [F64(a), F64(b)].map(it => (1.7 * it).exp())
  scale = Scale.fitting(values, 5.0, bounds: [0.0, 1.0 / 0.0])
  expect 2 <= scale.ticks.size <= 9 and values.all(value => scale.has(value))
}

test "a range that's far beyond its line is cut off at the chart's edge" {
  scale = Scale.fitting([100.0], 5.0, bounds: [0.0, 1.0 / 0.0])
  expect scale.ticks == [10.0, 20.0, 50.0, 100.0, 200.0, 500.0, 1000.0]
  expect band_between([some((100.0, 100.0)), some((0.0, 1.0 / 0.0))], scale)
    == "M1.56 50.00L4.69 100.00L4.69 0.00L1.56 50.00Z"
}

test "a line isn't drawn across a quarter that has no value" {
  expect line_through([some(0.0), some(10.0), none, some(5.0)], tens)
    == "M1.56 100.00L4.69 0.00M10.94 50.00"
}

test "a band goes out along its bottom and back along its top" {
  expect band_between([none, some((1.0, 2.0)), some((3.0, 5.0))], tens)
    == "M4.69 90.00L7.81 70.00L7.81 50.00L4.69 80.00Z"
}

// The quarters whose range can't be seen in full in the band that's drawn for these ranges.
pub fn hidden_ranges(ranges: [(F64, F64)?], scale: Scale) -> List<Int> {
  shapes = band_between(ranges, scale).split('M').list().map(corners_of)
  var hidden = List<Int>()
  for quarter, range in ranges {
    (low, high) = range else continue
    x = x_of(Quarter(quarter))
    if not [low, high].all(end => shapes.any(it => reaches(it, x, scale.y_of(end)))) {
      hidden.push(quarter)
    }
  }

  hidden
}

fn corners_of(shape: Str) -> List<(F64, F64)> {
  shape.replace("Z", "").split('L').list().filter_map(corner => {
    (x, y) = corner.cut(' ')
    some((try x.to_float(), try y?.to_float()))
  })
}

// Whether the shape has some width, and a corner on the chart at this height in x's column.
fn reaches(shape: [(F64, F64)], x: F64, y: F64) -> Bool {
  shape.any(corner => corner.0 != shape[0].0)
    and shape.any(it => (it.0 - x).abs() < column_width / 2.0 and (it.1 - y).abs() < 0.01)
    and 0.0 <= y <= 100.0
}
