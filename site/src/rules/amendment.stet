// Writes the entries into the records. Every figure is worked out from the homes that this gives,
// in which an entry looks like any other record, and a sale that's set aside has no price.
import ./calendar { Month, all_months }
import ./homes { History, Home, Sale }
import ./ledger { Kind, Ledger, Spot }
import ./pairs { pairs_of }

pub fn amend(records: [Home], ledger: Ledger) -> List<Home> {
  claim result.size == records.size
  claim every place, home in result {
    home == Home { ..records[place], history: home.history }
      and is_amended(home.history, records[place], ledger)
  }

  claim every place, home in result {
    if has_entries(home.id, ledger) {
      home.history == history_of(records[place], ledger)
    } else {
      home == records[place]
    }
  }

  changed = Set.of(ledger.entries().map(entry => entry.spot.home_id))
  prove every id: Size { changed.has(id) == has_entries(id, ledger) }
  records.map(home => {
    if changed.has(home.id) { Home { ..home, history: history_of(home, ledger) } } else { home }
  })
}

spec fn has_entries(home_id: Size, ledger: Ledger) -> Bool {
  any spot: Spot { spot.home_id == home_id and ledger.has(spot) }
}

// Whether this history has the home's recorded sales at their corrected prices, its recorded
// renovations, what was entered for it, and nothing else. Each sale is there once, and one that's
// set aside is there only as a month.
spec fn is_amended(history: History, home: Home, ledger: Ledger) -> Bool {
  (every sale: Sale {
    history.sales.has(sale)
      == ((is_recorded(sale, home, ledger) and not is_set_aside(sale.month, home, ledger))
        or is_entered(sale, home, ledger))
  })
    and (every month: Month {
      sales_in(month, history.sales)
        == (if is_set_aside(month, home, ledger) { 0 } else { sales_in(month, home.history.sales) })
          + Int(ledger.has(Spot { home_id: home.id, kind: :sale, month }))
    })
    and (every month: Month {
      history.set_aside.has(month)
        == (home.history.set_aside.has(month)
          or (is_set_aside(month, home, ledger) and sales_in(month, home.history.sales) > 0))
    })
    and every month: Month {
      history.renovations.has(month)
        == (home.history.renovations.has(month)
          or ledger.has(Spot { home_id: home.id, kind: :renovation, month }))
    }
}

spec fn sales_in(month: Month, sales: [Sale]) -> Int { sales.count(sale => sale.month == month) }

spec fn is_recorded(sale: Sale, home: Home, ledger: Ledger) -> Bool {
  corrected = ledger.price_at(Spot { home_id: home.id, kind: :correction, month: sale.month })
  any recorded in home.history.sales {
    recorded.month == sale.month and sale.price == (corrected else recorded.price)
  }
}

spec fn is_set_aside(month: Month, home: Home, ledger: Ledger) -> Bool {
  ledger.has(Spot { home_id: home.id, kind: :set_aside, month })
}

spec fn is_entered(sale: Sale, home: Home, ledger: Ledger) -> Bool {
  ledger.price_at(Spot { home_id: home.id, kind: :sale, month: sale.month }) == sale.price
}

fn history_of(home: Home, ledger: Ledger) -> History {
  claim is_amended(result, home, ledger)

  History(
    market_sales(home, ledger) + entered_sales(home, ledger),
    home.history.renovations + months_with(:renovation, home, ledger),
    set_aside: home.history.set_aside + set_aside_months(home, ledger),
  )
}

fn market_sales(home: Home, ledger: Ledger) -> List<Sale> {
  claim every sale: Sale {
    result.has(sale)
      == (is_recorded(sale, home, ledger) and not is_set_aside(sale.month, home, ledger))
  }

  claim every month: Month {
    sales_in(month, result)
      == if is_set_aside(month, home, ledger) { 0 } else { sales_in(month, home.history.sales) }
  }

  claim result == market_among(home.history.sales, home, ledger)

  corrected_sales(home, ledger)
    .filter(sale => not ledger.has(Spot { home_id: home.id, kind: :set_aside, month: sale.month }))
}

spec fn market_among(sales: [Sale], home: Home, ledger: Ledger) -> [Sale] {
  sales
    .map(sale => Sale {
      month: sale.month,
      price: ledger.price_at(Spot { home_id: home.id, kind: :correction, month: sale.month })
        else sale.price,
    })
    .filter(sale => not is_set_aside(sale.month, home, ledger))
}

fn set_aside_months(home: Home, ledger: Ledger) -> List<Month> {
  claim every month: Month {
    result.has(month)
      == (is_set_aside(month, home, ledger) and sales_in(month, home.history.sales) > 0)
  }

  claim result
    == home.history.sales.map(sale => sale.month).filter(month => is_set_aside(month, home, ledger))

  months = home.history.sales.map(sale => sale.month)
  months.filter(month => ledger.has(Spot { home_id: home.id, kind: :set_aside, month }))
}

// `home` is as the town's records have it. These prices are only for its sheet's record to show.
pub fn set_aside_sales(home: Home, ledger: Ledger) -> List<Sale> {
  claim every sale: Sale {
    result.has(sale) == (is_recorded(sale, home, ledger) and is_set_aside(sale.month, home, ledger))
  }

  corrected_sales(home, ledger)
    .filter(sale => ledger.has(Spot { home_id: home.id, kind: :set_aside, month: sale.month }))
}

fn corrected_sales(home: Home, ledger: Ledger) -> List<Sale> {
  claim every sale: Sale { result.has(sale) == is_recorded(sale, home, ledger) }
  claim every month: Month {
    sales_in(month, result) == sales_in(month, home.history.sales)
  }

  home.history.sales.map(sale => {
    spot = Spot { home_id: home.id, kind: :correction, month: sale.month }
    Sale { month: sale.month, price: ledger.price_at(spot) else sale.price }
  })
}

fn entered_sales(home: Home, ledger: Ledger) -> List<Sale> {
  claim every sale: Sale { result.has(sale) == is_entered(sale, home, ledger) }
  claim every month: Month {
    sales_in(month, result) == Int(ledger.has(Spot { home_id: home.id, kind: :sale, month }))
  }

  months_with(:sale, home, ledger).map(month => {
    price = ledger.price_at(Spot { home_id: home.id, kind: :sale, month })
    Sale { month, price: price else panic("a sale has a price") }
  })
}

// It goes through the calendar and not the ledger, so the order of the entries can't matter.
fn months_with(kind: Kind, home: Home, ledger: Ledger) -> List<Month> {
  claim every month: Month {
    result.count_of(month) == Int(ledger.has(Spot { home_id: home.id, kind, month }))
  }

  claim result == all_months.filter(month => ledger.has(Spot { home_id: home.id, kind, month }))

  prove every month: Month { all_months.count_of(month) == 1 }
  all_months.filter(month => ledger.has(Spot { home_id: home.id, kind, month }))
}

spec fn have_same_entries(one: Ledger, other: Ledger) -> Bool {
  every spot: Spot {
    one.has(spot) == other.has(spot) and one.price_at(spot) == other.price_at(spot)
  }
}

// Two ledgers with the same entries give the same homes, however each came to have them.
pub proof fn only_the_entries_matter(records: [Home], one: Ledger, other: Ledger) {
  require have_same_entries(one, other)
  claim amend(records, one) == amend(records, other)

  set_aside_prices_dont_matter(records, records, one, other)
}

// The homes, and so all the figures, are the same whatever price the town recorded for a sale
// that's set aside, and whatever that's corrected to.
pub proof fn set_aside_prices_dont_matter(
  records: [Home],
  repriced: [Home],
  one: Ledger,
  other: Ledger,
) {
  require differ_in_set_aside_prices(one, other) and repriced.size == records.size
  require every place, home in records { is_repriced(home, repriced[place], one) }
  claim amend(records, one) == amend(repriced, other)

  spec homes = amend(records, one)
  spec others = amend(repriced, other)
  prove every place in 0..records.size { homes[place] == others[place] } by {
    prove has_entries(records[place].id, one) == has_entries(records[place].id, other)
    if has_entries(records[place].id, one) {
      prove homes[place].history == history_of(records[place], one)
      prove others[place].history == history_of(repriced[place], other)
      histories_agree(records[place], repriced[place], one, other)
      prove homes[place].history == others[place].history
    }
  }
}

// Whether the ledgers have the same entries, but for corrections to sales that are set aside.
spec fn differ_in_set_aside_prices(one: Ledger, other: Ledger) -> Bool {
  every spot: Spot {
    (spot.kind is :correction and one.has(Spot { ..spot, kind: :set_aside }))
      or (one.has(spot) == other.has(spot) and one.price_at(spot) == other.price_at(spot))
  }
}

// Whether the records are the same, but for the prices of sales that are set aside.
spec fn is_repriced(home: Home, repriced: Home, ledger: Ledger) -> Bool {
  repriced == Home { ..home, history: repriced.history }
    and repriced.history.renovations == home.history.renovations
    and repriced.history.set_aside == home.history.set_aside
    and repriced.history.sales.size == home.history.sales.size
    and every i, sale in home.history.sales {
      repriced.history.sales[i].month == sale.month
        and (repriced.history.sales[i].price == sale.price
          or is_set_aside(sale.month, home, ledger))
    }
}

proof fn histories_agree(home: Home, repriced: Home, one: Ledger, other: Ledger) {
  require differ_in_set_aside_prices(one, other) and is_repriced(home, repriced, one)
  claim history_of(home, one) == history_of(repriced, other)

  market_sales_agree(home, repriced, one, other, home.history.sales.size)
  prove months_with(:sale, home, one) == months_with(:sale, repriced, other)
  prove months_with(:renovation, home, one) == months_with(:renovation, repriced, other)
  prove home.history.sales.map(sale => sale.month) == repriced.history.sales.map(sale => sale.month)
  prove entered_sales(home, one) == entered_sales(repriced, other)
}

proof fn market_sales_agree(home: Home, repriced: Home, one: Ledger, other: Ledger, count: Int) {
  require differ_in_set_aside_prices(one, other) and is_repriced(home, repriced, one)
  require 0 <= count <= home.history.sales.size
  decreases count
  claim market_among(home.history.sales[..count], home, one)
    == market_among(repriced.history.sales[..count], repriced, other)

  if count > 0 { market_sales_agree(home, repriced, one, other, count - 1) }
}

// However it's entered, no sale is counted twice, and no home gets a second one in a month.
pub proof fn no_month_has_two_sales(records: [Home], ledger: Ledger, id: Size, month: Month) {
  require id < records.size and records[id].id == id and ledger.fits(records)
  require sales_in(month, records[id].history.sales) <= 1
  claim if amend(records, ledger) returns homes { sales_in(month, homes[id].history.sales) <= 1 }

  // This step spares the prover a long search.
  prove not ledger.has(Spot { home_id: id, kind: :sale, month })
    or sales_in(month, records[id].history.sales) == 0
}

// Only consecutive sales form a pair, counting those that are set aside, and they're in none.
pub proof fn no_pair_skips_a_sale(records: [Home], ledger: Ledger, id: Size) {
  require id < records.size and records[id].id == id and ledger.fits(records)
  claim if amend(records, ledger) returns homes {
    every pair in pairs_of(homes[id]) {
      every sale in records[id].history.sales {
        not (pair.bought.month < sale.month < pair.sold.month)
      }
    }
  }

  claim if amend(records, ledger) returns homes {
    every pair in pairs_of(homes[id]) {
      not is_set_aside(pair.bought.month, records[id], ledger)
        and not is_set_aside(pair.sold.month, records[id], ledger)
    }
  }

  spec history = amend(records, ledger)[id].history
  prove every sale in records[id].history.sales {
    history.set_aside.has(sale.month) or any kept in history.sales { kept.month == sale.month }
  } by {
    prove sales_in(sale.month, records[id].history.sales) > 0
  }

  prove every sale in history.sales { not is_set_aside(sale.month, records[id], ledger) }
}
