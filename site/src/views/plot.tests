const tens = Scale { low: 0.0, high: 10.0, step: 5.0 }

test "an axis has round ticks, and leaves room round its values" {
  expect Scale.around([95.0, 161.0], 5.0).ticks() == [80.0, 100.0, 120.0, 140.0, 160.0, 180.0]
  expect Scale.around([100.0], 5.0).ticks() == [95.0, 100.0, 105.0]
}

test "a line isn't drawn across a quarter that has no value" {
  expect line_through([some(0.0), some(10.0), none, some(5.0)], tens)
    == "M1.56 100.00L4.69 0.00M10.94 50.00"
}

test "a band goes out along its bottom and back along its top" {
  expect band_between([none, some((1.0, 2.0)), some((3.0, 5.0))], tens)
    == "M4.69 90.00L7.81 70.00L7.81 50.00L4.69 80.00Z"
}
