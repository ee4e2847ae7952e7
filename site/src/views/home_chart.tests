import ../rules/valuation { value }
import ../town/town { make_homes }
import ./plot { hidden_ranges }

test "a home's ranges can be seen in full, whenever it last sold" {
  homes = make_homes()
  for quarter in all_quarters {
    home = homes.first_where(it => it.history.sales.last()?.quarter() == quarter)
      else panic("no such home")
    track = track_of(home, value(home, homes) else panic("no valuation"))
    expect hidden_ranges(track.ranges, track.scale) == []
  }
}
