// The records cover eight years. Months and quarters are counted from the start of the first.

pub const first_year = 2019
pub const quarter_count = 32
pub const month_count = quarter_count * 3
pub const last_year = first_year + quarter_count / 4 - 1

pub type Month = Int where 0 <= it < month_count
pub type Quarter = Int where 0 <= it < quarter_count

pub const last_quarter: Quarter = quarter_count - 1
pub const all_quarters: List<Quarter> = List.filled_by(quarter_count, i => Quarter(i))
pub const all_months: List<Month> = List.filled_by(month_count, i => Month(i))

pub const month_names = [
  "Jan", "Feb", "Mar", "Apr", "May", "Jun", "Jul", "Aug", "Sep", "Oct", "Nov", "Dec",
]

pub fn quarter_of(month: Month) -> Quarter {
  claim result * 3 <= month < result * 3 + 3

  month / 3
}

// `month` is from 1 to 12.
pub fn month_of(year: Int, month: Int) -> Month? {
  claim (result is not none) == (2019 <= year <= 2026 and 1 <= month <= 12)
  claim if result is some(found) { 2019 + found / 12 == year and found % 12 + 1 == month }

  if not (first_year <= year <= last_year and 1 <= month <= 12) { return none }
  Month((year - first_year) * 12 + month - 1)
}

pub fn year_of(quarter: Quarter) -> Int { first_year + quarter / 4 }

pub fn quarter_name(quarter: Quarter) -> Text { "{year_of(quarter)} Q{quarter % 4 + 1}" }

pub fn month_name(month: Month) -> Text { "{month_names[month % 12]} {year_of(quarter_of(month))}" }

expect quarter_name(0) == "2019 Q1" and quarter_name(last_quarter) == "2026 Q4"
expect month_name(11) == "Dec 2019" and month_name(12) == "Jan 2020"
