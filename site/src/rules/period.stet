// The stretch of time that's being explained.
import ./calendar { Quarter, quarter_name }

pub data Period { from: Quarter, to: Quarter } where from < to

pub fn Period.between(a: Quarter, b: Quarter) -> Period? {
  if a == b { return none }
  Period { from: min(a, b), to: max(a, b) }
}

pub fn Period.name(self) -> Text { "{quarter_name(@from)} to {quarter_name(@to)}" }

pub fn Period.overlaps(self, other: Period) -> Bool { @from < other.to and other.from < @to }
