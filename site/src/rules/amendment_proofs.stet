// What follows from amendment.stet for the page's users, and the lemmas that lead to it.
part of amendment

// However it's entered, no sale is counted twice, and no home gets a second one in a month.
pub proof fn no_month_has_two_sales(records: [Home], ledger: Ledger, id: Size, month: Month) {
  require id < records.size and records[id].id == id and ledger.fits(records)
  require sales_in(month, records[id].history.sales) <= 1
  claim if amend(records, ledger) returns homes { sales_in(month, homes[id].history.sales) <= 1 }

  // This step spares the prover a long search.
  prove not has_entry(:sale, month, records[id], ledger)
    or sales_in(month, records[id].history.sales) == 0
}

// Only consecutive sales form a pair, counting those that are set aside, and they're in none.
pub proof fn no_pair_skips_a_sale(records: [Home], ledger: Ledger, id: Size) {
  require id < records.size and records[id].id == id and ledger.fits(records)
  claim if amend(records, ledger) returns homes {
    every pair in pairs_of(homes[id]) {
      every sale in records[id].history.sales {
        not (pair.bought.month < sale.month < pair.sold.month)
      }
    }
  }

  claim if amend(records, ledger) returns homes {
    every pair in pairs_of(homes[id]) {
      not is_set_aside(pair.bought.month, records[id], ledger)
        and not is_set_aside(pair.sold.month, records[id], ledger)
    }
  }

  spec history = amend(records, ledger)[id].history
  prove every sale in records[id].history.sales {
    history.set_aside.has(sale.month) or any kept in history.sales { kept.month == sale.month }
  } by {
    // This step spares the prover a long search.
    prove sales_in(sale.month, records[id].history.sales) > 0
  }

  prove every sale in history.sales { not is_set_aside(sale.month, records[id], ledger) }
}

// Two ledgers with the same entries give the same homes, however each came to have them.
pub proof fn only_the_entries_matter(records: [Home], one: Ledger, other: Ledger) {
  require have_same_entries(one, other)
  claim amend(records, one) == amend(records, other)

  set_aside_prices_dont_matter(records, records, one, other)
}

spec fn have_same_entries(one: Ledger, other: Ledger) -> Bool {
  every spot: Spot {
    one.has(spot) == other.has(spot) and one.price_at(spot) == other.price_at(spot)
  }
}

// The homes, and so all the figures, are the same whatever price the town recorded for a sale
// that's set aside, and whatever that's corrected to.
pub proof fn set_aside_prices_dont_matter(
  records: [Home],
  repriced: [Home],
  one: Ledger,
  other: Ledger,
) {
  require differ_in_set_aside_prices(one, other) and repriced.size == records.size
  require every place, home in records { is_repriced(home, repriced[place], one) }
  claim amend(records, one) == amend(repriced, other)

  spec homes = amend(records, one)
  spec others = amend(repriced, other)
  prove every place in 0..records.size { homes[place] == others[place] } by {
    prove has_any_entry(records[place].id, one) == has_any_entry(records[place].id, other)
    if has_any_entry(records[place].id, one) {
      repricing_keeps_history(records[place], repriced[place], one, other)
    }
  }
}

// Whether the ledgers have the same entries, but for corrections to sales that are set aside.
spec fn differ_in_set_aside_prices(one: Ledger, other: Ledger) -> Bool {
  every spot: Spot {
    (spot.kind is :correction and one.has(Spot { ..spot, kind: :set_aside }))
      or (one.has(spot) == other.has(spot) and one.price_at(spot) == other.price_at(spot))
  }
}

// Whether the records are the same, but for the prices of sales that are set aside.
spec fn is_repriced(home: Home, repriced: Home, ledger: Ledger) -> Bool {
  repriced == Home { ..home, history: repriced.history }
    and repriced.history.renovations == home.history.renovations
    and repriced.history.set_aside == home.history.set_aside
    and repriced.history.sales.size == home.history.sales.size
    and every i, sale in home.history.sales {
      repriced.history.sales[i].month == sale.month
        and (repriced.history.sales[i].price == sale.price
          or is_set_aside(sale.month, home, ledger))
    }
}

// This is `set_aside_prices_dont_matter` for one home.
proof fn repricing_keeps_history(home: Home, repriced: Home, one: Ledger, other: Ledger) {
  require differ_in_set_aside_prices(one, other) and is_repriced(home, repriced, one)
  claim history_of(home, one) == history_of(repriced, other)

  helpers_keep_order(home, one)
  helpers_keep_order(repriced, other)
  repricing_keeps_market_sales(home, repriced, one, other, home.history.sales.size)
  prove months_with(:sale, home, one) == months_with(:sale, repriced, other)
  prove months_with(:renovation, home, one) == months_with(:renovation, repriced, other)
  prove home.history.sales.map(sale => sale.month) == repriced.history.sales.map(sale => sale.month)
  prove entered_sales(home, one) == entered_sales(repriced, other)
}

// The helpers' own claims say which items their lists have, which is all that `is_amended` needs.
// For two histories to be equal their order matters too, so this gives each list exactly.
proof fn helpers_keep_order(home: Home, ledger: Ledger) {
  claim market_sales(home, ledger) == kept_at_corrected_prices(home.history.sales, home, ledger)
  claim set_aside_months(home, ledger)
    == home.history.sales.map(sale => sale.month).filter(month => is_set_aside(month, home, ledger))
  claim every kind: Kind {
    months_with(kind, home, ledger)
      == all_months.filter(month => has_entry(kind, month, home, ledger))
  }

  unfold market_sales
  unfold corrected_sales
  unfold set_aside_months
  unfold months_with
  prove corrected_sales(home, ledger) == at_corrected_prices(home.history.sales, home, ledger)
}

// Those of `sales` that aren't set aside, in the same order and at their corrected prices.
spec fn kept_at_corrected_prices(sales: [Sale], home: Home, ledger: Ledger) -> [Sale] {
  at_corrected_prices(sales, home, ledger)
    .filter(sale => not is_set_aside(sale.month, home, ledger))
}

spec fn at_corrected_prices(sales: [Sale], home: Home, ledger: Ledger) -> [Sale] {
  sales.map(sale => Sale {
    month: sale.month,
    price: entered_price(:correction, sale.month, home, ledger) else sale.price,
  })
}

// The sales whose prices differ are just those that are dropped. This shows it a sale at a time,
// for the first `count`.
proof fn repricing_keeps_market_sales(
  home: Home,
  repriced: Home,
  one: Ledger,
  other: Ledger,
  count: Int,
) {
  require differ_in_set_aside_prices(one, other) and is_repriced(home, repriced, one)
  require 0 <= count <= home.history.sales.size
  decreases count
  claim kept_at_corrected_prices(home.history.sales[..count], home, one)
    == kept_at_corrected_prices(repriced.history.sales[..count], repriced, other)

  if count > 0 {
    repricing_keeps_market_sales(home, repriced, one, other, count - 1)
  }
}
