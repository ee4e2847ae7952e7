const tens = Scale { low: 0.0, high: 10.0, step: 5.0 }

test "an axis has round ticks, and leaves room round its values" {
  expect Scale.around([95.0, 161.0], 5.0).ticks() == [80.0, 100.0, 120.0, 140.0, 160.0, 180.0]
  expect Scale.around([100.0], 5.0).ticks() == [95.0, 100.0, 105.0]
}

test "a line isn't drawn across a quarter that has no value" {
  expect line_through([some(0.0), some(10.0), none, some(5.0)], tens)
    == "M1.56 100.00L4.69 0.00M10.94 50.00"
}

test "a band goes out along its bottom and back along its top" {
  expect band_between([none, some((1.0, 2.0)), some((3.0, 5.0))], tens)
    == "M4.69 90.00L7.81 70.00L7.81 50.00L4.69 80.00Z"
}

// The quarters whose range can't be seen in full in the band that's drawn for these ranges.
pub fn hidden_ranges(ranges: [(F64, F64)?], scale: Scale) -> List<Int> {
  shapes = band_between(ranges, scale).split('M').list().map(corners_of)
  var hidden = List<Int>()
  for quarter, range in ranges {
    (low, high) = range else continue
    x = x_of(Quarter(quarter))
    if not [low, high].all(end => shapes.any(it => reaches(it, x, scale.y_of(end)))) {
      hidden.push(quarter)
    }
  }

  hidden
}

fn corners_of(shape: Str) -> List<(F64, F64)> {
  shape.replace("Z", "").split('L').list().filter_map(corner => {
    (x, y) = corner.cut(' ')
    some((try x.to_float(), try y?.to_float()))
  })
}

// Whether the shape has some width, and a corner on the chart at this height in x's column.
fn reaches(shape: [(F64, F64)], x: F64, y: F64) -> Bool {
  shape.any(corner => corner.0 != shape[0].0)
    and shape.any(it => (it.0 - x).abs() < column_width / 2.0 and (it.1 - y).abs() < 0.01)
    and 0.0 <= y <= 100.0
}
