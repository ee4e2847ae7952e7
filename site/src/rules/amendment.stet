// Writes the entries into the records. Every figure is worked out from the homes that this gives,
// in which an entry looks like any other record, and a sale that's set aside has no price.
import ./calendar { Month, all_months }
import ./homes { History, Home, Sale }
import ./ledger { Kind, Ledger, Spot }
import ./pairs { pairs_of }

part amendment_spec, amendment_proofs

pub fn amend(records: [Home], ledger: Ledger) -> List<Home> {
  claim result.size == records.size
  claim every place, home in result {
    home == Home { ..records[place], history: home.history }
      and is_amended(home.history, records[place], ledger)
  }

  claim every place, home in result {
    if has_entries(home.id, ledger) {
      home.history == history_of(records[place], ledger)
    } else {
      home == records[place]
    }
  }

  changed = Set.of(ledger.entries().map(entry => entry.spot.home_id))
  prove every id: Size { changed.has(id) == has_entries(id, ledger) }
  records.map(home => {
    if changed.has(home.id) { Home { ..home, history: history_of(home, ledger) } } else { home }
  })
}

fn history_of(home: Home, ledger: Ledger) -> History {
  claim is_amended(result, home, ledger)

  History(
    market_sales(home, ledger) + entered_sales(home, ledger),
    home.history.renovations + months_with(:renovation, home, ledger),
    set_aside: home.history.set_aside + set_aside_months(home, ledger),
  )
}

fn market_sales(home: Home, ledger: Ledger) -> List<Sale> {
  claim every sale: Sale {
    result.has(sale)
      == (is_recorded(sale, home, ledger) and not is_set_aside(sale.month, home, ledger))
  }

  claim every month: Month {
    sales_in(month, result)
      == if is_set_aside(month, home, ledger) { 0 } else { sales_in(month, home.history.sales) }
  }

  claim result == market_among(home.history.sales, home, ledger)

  corrected_sales(home, ledger)
    .filter(sale => not ledger.has(Spot { home_id: home.id, kind: :set_aside, month: sale.month }))
}

fn set_aside_months(home: Home, ledger: Ledger) -> List<Month> {
  claim every month: Month {
    result.has(month)
      == (is_set_aside(month, home, ledger) and sales_in(month, home.history.sales) > 0)
  }

  claim result
    == home.history.sales.map(sale => sale.month).filter(month => is_set_aside(month, home, ledger))

  months = home.history.sales.map(sale => sale.month)
  months.filter(month => ledger.has(Spot { home_id: home.id, kind: :set_aside, month }))
}

// `home` is as the town's records have it. These prices are only for its sheet's record to show.
pub fn set_aside_sales(home: Home, ledger: Ledger) -> List<Sale> {
  claim every sale: Sale {
    result.has(sale) == (is_recorded(sale, home, ledger) and is_set_aside(sale.month, home, ledger))
  }

  corrected_sales(home, ledger)
    .filter(sale => ledger.has(Spot { home_id: home.id, kind: :set_aside, month: sale.month }))
}

fn corrected_sales(home: Home, ledger: Ledger) -> List<Sale> {
  claim every sale: Sale { result.has(sale) == is_recorded(sale, home, ledger) }
  claim every month: Month {
    sales_in(month, result) == sales_in(month, home.history.sales)
  }

  home.history.sales.map(sale => {
    spot = Spot { home_id: home.id, kind: :correction, month: sale.month }
    Sale { month: sale.month, price: ledger.price_at(spot) else sale.price }
  })
}

fn entered_sales(home: Home, ledger: Ledger) -> List<Sale> {
  claim every sale: Sale { result.has(sale) == is_entered(sale, home, ledger) }
  claim every month: Month {
    sales_in(month, result) == Int(ledger.has(Spot { home_id: home.id, kind: :sale, month }))
  }

  months_with(:sale, home, ledger).map(month => {
    price = ledger.price_at(Spot { home_id: home.id, kind: :sale, month })
    Sale { month, price: price else panic("a sale has a price") }
  })
}

// It goes through the calendar and not the ledger, so the order of the entries can't matter.
fn months_with(kind: Kind, home: Home, ledger: Ledger) -> List<Month> {
  claim every month: Month {
    result.count_of(month) == Int(ledger.has(Spot { home_id: home.id, kind, month }))
  }

  claim result == all_months.filter(month => ledger.has(Spot { home_id: home.id, kind, month }))

  prove every month: Month { all_months.count_of(month) == 1 }
  all_months.filter(month => ledger.has(Spot { home_id: home.id, kind, month }))
}
