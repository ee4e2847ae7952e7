// How figures are written.

pub fn dollars(amount: Int) -> Text { "${amount.with_commas()}" }

// For an axis or an estimate, where the last three digits would only be noise.
pub fn thousands(amount: F64) -> Text {
  if amount >= 1e9 { return "${brief(amount)}" }
  count = (amount / 1000.0).round().to_int_clamped()
  if count < 1000 { "${count}k" } else { "${(amount / 10_000.0).round() / 100.0}m" }
}

// For a log scale, whose ticks can be of any size. It keeps three digits.
pub fn brief(number: F64) -> Text {
  if not (0.001 <= number < 1e12) { return with_exponent(number) }
  (unit, suffix) =
    [(1e9, "b"), (1e6, "m"), (1e3, "k")].first_where(it => number >= it.0) else (1.0, "")
  count = number / unit
  "{count.round_to(2 - count.log10().floor().to_int_clamped())}{suffix}"
}

// As a spreadsheet would write it, such as "3.3e15". The number is above zero.
fn with_exponent(number: F64) -> Text {
  if not number.is_finite() { return "∞" }
  exponent = (number / 0.995).log10().floor().to_int_clamped()
  "{(number / F64.from_decimal(1, exponent)).round_to(1)}e{exponent}"
}

// A mistyped price in a thin market can give a figure hundreds of digits.
pub fn tenths(number: F64) -> Text {
  if number < 100_000.0 { number.to_fixed(1) } else { with_exponent(number) }
}

// A number to one decimal place with its sign, unless it rounds to zero.
pub fn signed(number: F64) -> Text {
  digits = tenths(number.abs())
  if digits == "0.0" { digits } else if number < 0.0 { "−{digits}" } else { "+{digits}" }
}

pub fn percent(share: F64) -> Text { "{(100.0 * share).to_fixed(0)}%" }

pub fn percent_change(growth: F64) -> Text { "{signed(100.0 * (growth - 1.0))}%" }

pub fn movement(growth: F64) -> Text {
  digits = tenths((100.0 * (growth - 1.0)).abs())
  if digits == "0.0" { return "held steady" }
  if growth < 1.0 { "fell {digits}%" } else { "rose {digits}%" }
}

expect [1.174, 0.9, 0.9999].map(percent_change) == ["+17.4%", "−10.0%", "0.0%"]
expect [1.174, 0.9, 0.9999].map(movement) == ["rose 17.4%", "fell 10.0%", "held steady"]
expect dollars(1_204_500) == "$1,204,500"
expect thousands(412_500.0) == "$413k" and thousands(999_600.0) == "$1m"
