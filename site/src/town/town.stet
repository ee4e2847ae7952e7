// Makes up the town of Alder Bay: its homes, their renovations and eight years of sales.
import random { Rng }
import ../rules/calendar { Month, Quarter, month_count, quarter_count, quarter_of }
import ../rules/homes { History, Home, HomeSize, HomeType, Neighborhood, Price, Sale }
import ./districts { District, district_of, size_odds, size_premium, type_premium, typical_worth }
import ./trends { chance_of_sale, true_level, wharf_opens }

const seed = 4

// What's true of a home but isn't on record. `worth` is in the first quarter, before renovation.
data Facts { neighborhood: Neighborhood, worth: F64, renovation: Month?, renovation_gain: F64 }

// The homes are the same on every call, and each one's id is its place in the list.
pub fn make_homes() -> List<Home> {
  claim every place, home in result { home.id == place }

  var rng = random.new(seed), homes = List<Home>()
  for neighborhood in Neighborhood.all {
    district = district_of(neighborhood)
    for plot in 0..district.home_count {
      homes.push(make_home(edit rng, homes.size, neighborhood, district, plot))
    }
  }

  homes
}

fn make_home(
  edit rng: Rng,
  id: Size,
  neighborhood: Neighborhood,
  district: District,
  plot: Size,
) -> Home {
  home_type = HomeType.all[pick(edit rng, district.type_odds)]
  size = HomeSize.all[pick(edit rng, size_odds(home_type))]
  premium = district.premium * size_premium(size) * type_premium(home_type)
  is_renovated = neighborhood != :wharf and rng.chance(0.2)
  facts = Facts {
    neighborhood,
    worth: typical_worth * premium * (0.09 * rng.normal()).exp(),
    renovation: if is_renovated { Month(rng.below(month_count)) } else { none },
    renovation_gain: 1.12 + 0.18 * rng.float(),
  }

  sales = sale_months(edit rng, facts).map(month => sell(edit rng, facts, month))
  history = History(sales, if facts.renovation is some(month) { [month] } else { [] })
  streets = district.streets
  address = "{plot / streets.size + 1} {streets[plot % streets.size]}"
  Home { id, address, neighborhood, size, home_type, history }
}

fn pick(edit rng: Rng, odds: [F64]) -> Int { rng.weighted(odds) else panic("there are no odds") }

fn sale_months(edit rng: Rng, facts: Facts) -> List<Month> {
  var months = List<Month>(), quarter = 0
  is_new = facts.neighborhood == :wharf
  if is_new { quarter = wharf_opens + pick(edit rng, [2.0, 4.0, 5.0, 2.0]) }

  while quarter < quarter_count {
    is_first_offer = is_new and months.is_empty()
    if is_first_offer or rng.chance(chance_of_sale(facts.worth / typical_worth, Quarter(quarter))) {
      month = Month(quarter * 3 + rng.below(3))
      months.push(month)

      // A few buyers sell again at once, and the rest stay for a few quarters at least.
      if month + 1 < month_count and rng.chance(0.005) { months.push(month + 1) }
      quarter += 3
    } else {
      quarter += 1
    }
  }

  months
}

// Haggling moves a price a few percent from the home's worth, and leaves it a multiple of $500.
fn sell(edit rng: Rng, facts: Facts, month: Month) -> Sale {
  gain = if facts.renovation is some(done) and done <= month { facts.renovation_gain } else { 1.0 }
  worth = facts.worth * gain * true_level(facts.neighborhood, quarter_of(month))
  agreed = worth * (0.03 * rng.normal()).exp()
  Sale { month, price: Price((agreed / 500.0).round().to_int_clamped() * 500) }
}
