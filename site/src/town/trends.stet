// What really happened in the made-up town. The dashboard never sees this, only the sales.
import ../rules/calendar { Quarter }
import ../rules/homes { Neighborhood }

// The Wharf's homes are new, and are first sold over the four quarters from this one.
pub const wharf_opens: Quarter = 14

// A home's worth, as a multiple of its worth in the first quarter. There's a boom, a dip and a
// slow recovery, and then a flat last year.
const prices = path([(0, 1.0), (5, 1.05), (13, 1.3), (16, 1.28), (26, 1.37), (31, 1.375)])

// Above zero, expensive homes are likelier to sell than cheap ones. Low interest rates bring
// first-time buyers in from 2020, and high ones shut them out in 2026.
const tilts = path([(0, 0.0), (5, 0.0), (8, -0.75), (12, 0.0), (27, 0.0), (31, 1.15)])

// How far a neighborhood runs ahead of the town's prices in the boom, and in the last year.
table lead_of(neighborhood: Neighborhood) -> (F64, F64) {
  :wharf     => (0.0, -0.03)
  :millside  => (-0.04, 0.07)
  :northgate => (0.0, 0.02)
  :old_town  => (-0.07, 0.0)
  :elm_park  => (0.06, 0.0)
  :heights   => (0.09, -0.05)
}

// How much of each of those two leads has built up by a quarter, from 0 to 1.
const boom_progress = path([(0, 0.0), (5, 0.0), (13, 1.0), (31, 1.0)])
const late_progress = path([(0, 0.0), (27, 0.0), (31, 1.0)])

pub fn true_level(neighborhood: Neighborhood, quarter: Quarter) -> F64 {
  (in_boom, lately) = lead_of(neighborhood)
  prices[quarter] * (1.0 + in_boom * boom_progress[quarter])
    * (1.0 + lately * late_progress[quarter])
}

// The chance that a home sells in a quarter. `standing` is its worth over a typical home's.
pub fn chance_of_sale(standing: F64, quarter: Quarter) -> F64 {
  season = [0.85, 1.1, 1.1, 0.95][quarter % 4]
  0.062 * season * standing.pow(tilts[quarter])
}

// Returns a value for every quarter, on straight lines between the few that are given.
fn path(points: [(Int, F64)]) -> List<F64> {
  var values: List<F64> = [points[0].1]
  for i in 1..points.size {
    ((from, first), (to, second)) = (points[i - 1], points[i])
    for step in 1..=to - from {
      values.push(first + (second - first) * F64(step) / F64(to - from))
    }
  }

  values
}
