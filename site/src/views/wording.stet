// How figures are written.

pub fn dollars(amount: Int) -> Text { "${amount.with_commas()}" }

// For an axis or an estimate, where the last three digits would only be noise.
pub fn thousands(amount: F64) -> Text {
  count = (amount / 1000.0).round().to_int_clamped()
  if count < 1000 { "${count}k" } else { "${(amount / 10_000.0).round() / 100.0}m" }
}

// A number to one decimal place with its sign, unless it rounds to zero.
pub fn signed(number: F64) -> Text {
  digits = number.abs().to_fixed(1)
  if digits == "0.0" { digits } else if number < 0.0 { "−{digits}" } else { "+{digits}" }
}

pub fn percent(share: F64) -> Text { "{(100.0 * share).to_fixed(0)}%" }

pub fn percent_change(growth: F64) -> Text { "{signed(100.0 * (growth - 1.0))}%" }

pub fn movement(growth: F64) -> Text {
  digits = (100.0 * (growth - 1.0)).abs().to_fixed(1)
  if digits == "0.0" { return "held steady" }
  if growth < 1.0 { "fell {digits}%" } else { "rose {digits}%" }
}

expect [1.174, 0.9, 0.9999].map(percent_change) == ["+17.4%", "−10.0%", "0.0%"]
expect [1.174, 0.9, 0.9999].map(movement) == ["rose 17.4%", "fell 10.0%", "held steady"]
expect dollars(1_204_500) == "$1,204,500"
expect thousands(412_500.0) == "$413k" and thousands(999_600.0) == "$1m"
