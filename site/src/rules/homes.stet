// What the agency knows about a home.
import ./calendar { Month, Quarter, quarter_of }

// Each of these three tables runs from the cheapest homes to the priciest.
pub table Neighborhood | label: Str {
  wharf                | "The Wharf"
  millside             | "Millside"
  northgate            | "Northgate"
  old_town             | "Old Town"
  elm_park             | "Elm Park"
  heights              | "The Heights"
}

pub table HomeSize | label: Str {
  small            | "1–2 beds"
  medium           | "3 beds"
  large            | "4+ beds"
}

pub table HomeType | label: Str {
  condo            | "Condo"
  townhouse        | "Townhouse"
  detached         | "Detached"
}

// A price is in dollars. It can't be zero, since the index works with ratios of prices.
pub type Price = u32 where it >= 1

pub data Sale { month: Month, price: Price }

pub fn Sale.quarter(self) -> Quarter { quarter_of(@month) }

// One home's sales, oldest first, and the months in which a renovation was recorded. A sale that's
// set aside isn't among `sales`. Only its month is kept, so no figure can depend on its price.
pub type History {
  pub readonly sales: List<Sale>,
  pub readonly renovations: List<Month>,
  pub readonly set_aside: List<Month>,
}
  claim every later in 0..@sales.size {
    every earlier in 0..later { @sales[earlier].month <= @sales[later].month }
  }

// The sales may come in any order. Two in the same month keep the order that they came in.
pub fn History.new(sales: [Sale], renovations: [Month], set_aside: [Month] = []) -> History {
  claim is_permutation(result.sales, sales) and result.renovations == renovations
  claim result.set_aside == set_aside

  History { sales: sales.sorted_by(sale => sale.month), renovations, set_aside }
}

pub fn History.sale_in(self, month: Month) -> Sale? {
  @sales.first_where(sale => sale.month == month)
}

pub data Home {
  key id: Size,
  address: Text,
  neighborhood: Neighborhood,
  size: HomeSize,
  home_type: HomeType,
  history: History,
}

pub fn Home.description(self) -> Text {
  "{@neighborhood.label} · {@home_type.label} · {@size.label}"
}
