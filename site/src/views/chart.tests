import ../rules/homes { HomeSize, HomeType, Neighborhood }
import ../rules/selection { Group, Selection }
import ../town/town { make_homes }
import ./plot { hidden_ranges }

test "every narrow selection's ranges can be seen in full, wherever its index starts" {
  set_time_limit(120s)
  homes = make_homes()
  for neighborhood in Neighborhood.all {
    for size in HomeSize.all {
      for home_type in HomeType.all {
        groups: List<Group> = [:neighborhood(neighborhood), :size(size), :home_type(home_type)]
        for start in all_quarters {
          market = Market(homes, Selection { groups }, start)
          series = series_of(market, F64(market.base_price() else continue))
          expect hidden_ranges(series.ranges, series.scale) == []
        }
      }
    }
  }
}
