// Writes the entries into the records. Every figure is worked out from the homes that this gives,
// in which an entry looks like any other record, and a sale that's set aside has no price.
import ./calendar { Month, all_months }
import ./homes { History, Home, Sale }
import ./ledger { EnteredPrice, Kind, Ledger, Spot }
import ./pairs { pairs_of }

part amendment_spec, amendment_proofs

pub fn amend(records: [Home], ledger: Ledger) -> List<Home> {
  claim result.size == records.size
  claim every place, home in result {
    home == Home { ..records[place], history: home.history }
      and is_amended(home.history, records[place], ledger)
  }

  // `set_aside_prices_dont_matter` needs this, to compare two calls a home at a time.
  claim every place, home in result {
    if has_any_entry(home.id, ledger) {
      history_of(records[place], ledger) returns _
        and home.history == history_of(records[place], ledger)
    } else {
      home == records[place]
    }
  }

  changed = Set.of(ledger.entries().map(entry => entry.spot.home_id))
  prove every id: Size { changed.has(id) == has_any_entry(id, ledger) }
  records.map(home => {
    if changed.has(home.id) { Home { ..home, history: history_of(home, ledger) } } else { home }
  })
}

// `home` is as the town's records have it. These prices are only for its sheet's record to show.
pub fn set_aside_sales(home: Home, ledger: Ledger) -> List<Sale> {
  claim every sale: Sale {
    result.has(sale) == (is_recorded(sale, home, ledger) and is_set_aside(sale.month, home, ledger))
  }

  corrected_sales(home, ledger).filter(sale => ledger.has(spot_of(home, :set_aside, sale.month)))
}

// Its claim is proved from those of the helpers below, each of which gives a piece of it.
fn history_of(home: Home, ledger: Ledger) -> History {
  claim is_amended(result, home, ledger)

  History(
    market_sales(home, ledger) + entered_sales(home, ledger),
    home.history.renovations + months_with(:renovation, home, ledger),
    set_aside: home.history.set_aside + set_aside_months(home, ledger),
  )
}

fn market_sales(home: Home, ledger: Ledger) -> List<Sale> {
  claim every sale: Sale {
    result.has(sale)
      == (is_recorded(sale, home, ledger) and not is_set_aside(sale.month, home, ledger))
  }

  claim every month: Month {
    sales_in(month, result)
      == if is_set_aside(month, home, ledger) { 0 } else { sales_in(month, home.history.sales) }
  }

  corrected_sales(home, ledger)
    .filter(sale => not ledger.has(spot_of(home, :set_aside, sale.month)))
}

fn set_aside_months(home: Home, ledger: Ledger) -> List<Month> {
  claim every month: Month {
    result.has(month)
      == (is_set_aside(month, home, ledger) and sales_in(month, home.history.sales) > 0)
  }

  months = home.history.sales.map(sale => sale.month)
  months.filter(month => ledger.has(spot_of(home, :set_aside, month)))
}

fn corrected_sales(home: Home, ledger: Ledger) -> List<Sale> {
  claim every sale: Sale { result.has(sale) == is_recorded(sale, home, ledger) }
  claim every month: Month {
    sales_in(month, result) == sales_in(month, home.history.sales)
  }

  home.history.sales.map(sale => {
    corrected = ledger.price_at(spot_of(home, :correction, sale.month))
    Sale { month: sale.month, price: corrected else sale.price }
  })
}

fn entered_sales(home: Home, ledger: Ledger) -> List<Sale> {
  claim every sale: Sale { result.has(sale) == is_entered(sale, home, ledger) }
  claim every month: Month {
    sales_in(month, result) == Int(has_entry(:sale, month, home, ledger))
  }

  months_with(:sale, home, ledger).map(month => {
    price = ledger.price_at(spot_of(home, :sale, month))
    Sale { month, price: price else panic("a sale has a price") }
  })
}

// It goes through the calendar and not the ledger, so the order of the entries can't matter.
fn months_with(kind: Kind, home: Home, ledger: Ledger) -> List<Month> {
  claim every month: Month {
    result.count_of(month) == Int(has_entry(kind, month, home, ledger))
  }

  prove every month: Month { all_months.count_of(month) == 1 }
  all_months.filter(month => ledger.has(spot_of(home, kind, month)))
}

fn spot_of(home: Home, kind: Kind, month: Month) -> Spot { Spot { home_id: home.id, kind, month } }
