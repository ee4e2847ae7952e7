type Dollars = Int where 0 <= it < 3_000_000

test "a short amount is within half of its last place of the real one" (amount: Dollars) {
  for near in amount..amount + 10_000 by 250 {
    written = thousands(F64(near))
    (unit, place) = if written.ends_with("m") { (1e6, 10_000) } else { (1e3, 1000) }
    number = written[1..written.size - 1].to_float() else panic("not a number")
    expect ((number * unit).round().to_int_clamped() - near).abs() <= place / 2
  }
}
