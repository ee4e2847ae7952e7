// What's built in each of the made-up town's neighborhoods.
import ../rules/homes { HomeSize, HomeType, Neighborhood }

// `premium` multiplies a home's worth, and `type_odds` has a weight for each HomeType.
pub data District { home_count: Size, premium: F64, type_odds: [F64; 3], streets: List<Text> }

pub fn district_of(neighborhood: Neighborhood) -> District {
  match neighborhood {
    :wharf => district(420, 0.72, [9.0, 1.0, 0.0], "Anchor Quay, Ferry Slip, Ropewalk, Tide Court")
    :millside => district(
      1100,
      0.74,
      [3.0, 5.0, 2.0],
      "Mill Lane, Weaver Row, Dye Street, Spindle Way, Weir Road",
    )
    :northgate =>
      district(1100, 0.88, [2.0, 4.0, 4.0], "Depot Road, Signal Street, Tollgate Way, Barley Close")
    :old_town =>
      district(850, 1.1, [4.0, 4.0, 2.0], "Market Street, Bell Yard, Chapel Row, Cooper Lane")
    :elm_park =>
      district(950, 1.12, [1.0, 2.0, 7.0], "Elm Avenue, Linden Walk, Orchard Road, Willow Crescent")
    :heights =>
      district(650, 1.4, [0.3, 1.0, 9.0], "Summit Drive, Ridge Road, Beacon Hill, Larkspur Lane")
  }
}

fn district(home_count: Size, premium: F64, type_odds: [F64; 3], streets: Str) -> District {
  District {
    home_count,
    premium,
    type_odds,
    streets: streets.split_text(", ").list().map(name => Text(name)),
  }
}

// A weight for each HomeSize.
pub table size_odds(home_type: HomeType) -> [F64; 3] {
  :condo     => [8.0, 2.0, 0.1]
  :townhouse => [2.5, 6.0, 1.5]
  :detached  => [1.0, 4.5, 4.5]
}

pub const typical_worth = 330_000.0

pub table size_premium(size: HomeSize) -> F64 {
  :small  => 0.84
  :medium => 1.0
  :large  => 1.2
}

pub table type_premium(home_type: HomeType) -> F64 {
  :condo     => 0.88
  :townhouse => 1.0
  :detached  => 1.1
}
