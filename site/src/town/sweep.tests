// Runs the rules on the narrowest selections of the real town, where sales are few and gaps many.
import ../rules/calendar { all_quarters }
import ../rules/comparison { divergences }
import ../rules/evidence { Shelf, exhibits }
import ../rules/homes { HomeSize, HomeType, Neighborhood }
import ../rules/market { Market }
import ../rules/mix { segments, shifts }
import ../rules/period { Period }
import ../rules/selection { Selection }
import ../views/bricks { Bins }
import ./town { make_homes }

fn is_whole_or_nothing(total: F64) -> Bool { total == 0.0 or total.is_near(1.0, 1e-9) }

test "every narrow selection adds up" (
  neighborhood: Neighborhood,
  size: HomeSize,
  home_type: HomeType,
  period: Period,
) {
  homes = make_homes()
  selection = Selection {
    groups: [:neighborhood(neighborhood), :size(size), :home_type(home_type)],
  }

  market = Market(homes, selection, period.from)
  split = segments(market, homes, :size)

  expect all_quarters.all(quarter => (market.index.level(quarter) else 1.0).is_finite())
  expect is_whole_or_nothing(shifts(market, split, period).sum(shift => shift.after))
  listed = Shelf.all.flat_map(shelf => exhibits(shelf, market, period))
  expect is_whole_or_nothing(listed.sum(exhibit => exhibit.influence))
  expect divergences(market).all(found => market.index.covers(found.period.to))
  bricks =
    Bins(split, period).paths(split, period.to).sum(path => path.bytes.count(it => it == 'M'))
  expect bricks == market.deals[period.to].size
}
