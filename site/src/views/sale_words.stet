// What the page calls sales. One that's set aside did happen, so wherever a sentence would deny
// that, it speaks of market sales instead.
import ../rules/homes { Home }
import ../rules/market { Market }
import ../rules/period { Period }
import ../rules/valuation { Valuation }

// For saying that there were none.
pub table SaleWords | sale: Str     | sold: Str {
  plain             | "sale"        | "sold"
  at_market         | "market sale" | "sold at market"
}

pub fn words_for_period(market: Market, period: Period) -> SaleWords {
  if market.has_set_aside_end(period) { :at_market } else { :plain }
}

pub fn words_for_selection(market: Market) -> SaleWords {
  if market.set_aside.is_empty() { :plain } else { :at_market }
}

pub fn words_for_home(home: Home) -> SaleWords {
  if home.history.set_aside.is_empty() { :plain } else { :at_market }
}

// For the sale that a home's worth goes by.
pub data LastSaleWords {
  heading: Text,
  it_last_sold_for: Text,
  last_sale: Text,
  last_price: Text,
  that_price: Text,
  note: Text?,
}

const last_sale = LastSaleWords {
  heading: "Last sold for",
  it_last_sold_for: "it last sold for",
  last_sale: "last sale",
  last_price: "last price",
  that_price: "that price",
  note: none,
}

pub const last_market_sale = LastSaleWords {
  heading: "Last market sale",
  it_last_sold_for: "its last market sale",
  last_sale: "last market sale",
  last_price: "last market sale",
  that_price: "its last market sale",
  note: "A later sale is set aside.",
}

pub fn words_for_last_sale(valuation: Valuation) -> LastSaleWords {
  if valuation.is_later_set_aside { last_market_sale } else { last_sale }
}
