// How figures are written.

pub fn dollars(amount: Int) -> Text { "${amount.with_commas()}" }

// For an axis or an estimate, where the last three digits would only be noise.
pub fn thousands(amount: F64) -> Text {
  count = (amount / 1000.0).round().to_int_clamped()
  if count < 1000 { "${count}k" } else { "${(F64(count) / 1000.0).to_fixed(2)}m" }
}

expect dollars(1_204_500) == "$1,204,500"
expect thousands(412_500.0) == "$413k" and thousands(999_600.0) == "$1.00m"
