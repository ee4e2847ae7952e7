// The model's own way of writing figures as the page should.

const months = "Jan Feb Mar Apr May Jun Jul Aug Sep Oct Nov Dec"

pub fn quarter_name(quarter: Int) -> Text { "{2019 + quarter / 4} Q{quarter % 4 + 1}" }

pub fn month_name(month: Int) -> Text { "{months.words().list()[month % 12]} {2019 + month / 12}" }

pub fn dollars(price: Int) -> Text { "${price.with_commas()}" }

pub fn thousands(price: F64) -> Text {
  count = (price / 1000.0).round()
  if count < 1000.0 {
    "${count.to_fixed(0)}k"
  } else {
    "${((price + 5000.0) / 1e4).floor() / 100.0}m"
  }
}

pub fn percent(share: F64) -> Text { "{(100.0 * share).to_fixed(0)}%" }

pub fn signed(number: F64) -> Text {
  if number.abs() < 0.05 { return "0.0" }
  if number > 0.0 { "+{number.to_fixed(1)}" } else { "−{(-number).to_fixed(1)}" }
}

pub fn change(growth: F64) -> Text { "{signed(100.0 * (growth - 1.0))}%" }

pub fn moved(growth: F64) -> Text {
  words = change(growth).replace("+", "rose ").replace("−", "fell ")
  if words == "0.0%" { "held steady" } else { words }
}
