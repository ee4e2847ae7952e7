type Dollars = Int where 0 <= it < 3_000_000

test "a short amount is within half of its last place of the real one" (amount: Dollars) {
  for near in amount..amount + 10_000 by 250 {
    written = thousands(F64(near))
    (unit, place) = if written.ends_with("m") { (1e6, 10_000) } else { (1e3, 1000) }
    number = written[1..written.size - 1].to_float() else panic("not a number")
    expect ((number * unit).round().to_int_clamped() - near).abs() <= place / 2
  }
}

test "a figure of any size is short" {
  expect [0.0001, 0.002, 32.55, 200.0, 1000.0, 3_255_400.0, 5e10, 1e15].map(brief)
    == ["1e-4", "0.002", "32.6", "200", "1k", "3.26m", "50b", "1e15"]
  expect [1000.0, 3.26e13, 9.99e20, 1.0 / 0.0].map(percent_change)
    == ["+99900.0%", "+3.3e15%", "+1e23%", "+∞%"]
  expect movement(1e6) == "rose 1e8%" and thousands(2.5e9) == "$2.5b"
}
