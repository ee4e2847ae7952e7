// What amendment.stet has to do, for its claims to go by. These read the ledger for themselves, and
// call none of that file's code, so that one slip can't change both.
part of amendment

spec fn has_any_entry(home_id: Size, ledger: Ledger) -> Bool {
  any spot: Spot { spot.home_id == home_id and ledger.has(spot) }
}

// Whether this history has the home's recorded sales at their corrected prices, its recorded
// renovations, what was entered for it, and nothing else. Each sale is there once, and one that's
// set aside is there only as a month.
spec fn is_amended(history: History, home: Home, ledger: Ledger) -> Bool {
  (every sale: Sale {
    history.sales.has(sale)
      == ((is_recorded(sale, home, ledger) and not is_set_aside(sale.month, home, ledger))
        or is_entered(sale, home, ledger))
  })
    and (every month: Month {
      sales_in(month, history.sales)
        == (if is_set_aside(month, home, ledger) { 0 } else { sales_in(month, home.history.sales) })
          + Int(has_entry(:sale, month, home, ledger))
    })
    and (every month: Month {
      history.set_aside.has(month)
        == (home.history.set_aside.has(month)
          or (is_set_aside(month, home, ledger) and sales_in(month, home.history.sales) > 0))
    })
    and every month: Month {
      history.renovations.has(month)
        == (home.history.renovations.has(month) or has_entry(:renovation, month, home, ledger))
    }
}

spec fn sales_in(month: Month, sales: [Sale]) -> Int { sales.count(sale => sale.month == month) }

spec fn is_recorded(sale: Sale, home: Home, ledger: Ledger) -> Bool {
  corrected = entered_price(:correction, sale.month, home, ledger)
  any recorded in home.history.sales {
    recorded.month == sale.month and sale.price == (corrected else recorded.price)
  }
}

spec fn is_set_aside(month: Month, home: Home, ledger: Ledger) -> Bool {
  has_entry(:set_aside, month, home, ledger)
}

spec fn is_entered(sale: Sale, home: Home, ledger: Ledger) -> Bool {
  entered_price(:sale, sale.month, home, ledger) == sale.price
}

spec fn has_entry(kind: Kind, month: Month, home: Home, ledger: Ledger) -> Bool {
  ledger.has(Spot { home_id: home.id, kind, month })
}

spec fn entered_price(kind: Kind, month: Month, home: Home, ledger: Ledger) -> EnteredPrice? {
  ledger.price_at(Spot { home_id: home.id, kind, month })
}
