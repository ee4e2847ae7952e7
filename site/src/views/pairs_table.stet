// A table of pairs, to sort, search and page through.
import fields
import extra/data_table { Query }
import ../dashboard
import ../rules/calendar { Month, month_name }
import ../rules/evidence { Exhibit }
import ../rules/price_index { Role }
import ./marks { Marks, entries_for_sale }
import ./table_search { TableSearch }
import ./tones { tone_of }
import ./wording { dollars, percent_change }

data PairRow {
  id: Text,
  home_id: Size,
  address: Text,
  details: Text,
  tone: Int,
  bought: Month,
  bought_for: Int,
  sold: Month,
  sold_for: Int,
  growth: F64,
  index_growth: F64?,
  influence: F64,
  reason: Text,
}

PairRow is fields.Fields

table reason_for(role: Role) -> Str {
  :used         => ""
  :renovated    => "Renovated"
  :same_quarter => "Same quarter"
  :unchained    => "Not chained"
}

fn rows_of(exhibits: [Exhibit]) -> List<PairRow> {
  homes = dashboard.homes
  exhibits.map(exhibit => {
    pair = exhibit.pair
    home = homes[pair.home_id]
    PairRow {
      id: "{home.id} {pair.bought.month} {pair.sold.month}",
      home_id: home.id,
      address: home.address,
      details: home.description(),
      tone: tone_of(:neighborhood(home.neighborhood)),
      bought: pair.bought.month,
      bought_for: pair.bought.price,
      sold: pair.sold.month,
      sold_for: pair.sold.price,
      growth: pair.growth(),
      index_growth: exhibit.index_growth,
      // Rounding lets pairs of equal weight tie, and so keep their order.
      influence: exhibit.influence.round_to(10),
      reason: reason_for(exhibit.role),
    }
  })
}

fn columns_for(are_used: Bool) -> List<data_table.Column> {
  [
    data_table.column("address", "Home", cell_class: "wrap", also_shows: ["details"]),
    data_table.column("bought_for", "Bought for", searchable: false),
    data_table.column("sold_for", "Sold for", searchable: false),
    data_table.column("growth", "Change", searchable: false),
    data_table.column("index_growth", "Index change", searchable: false),
    if are_used {
      data_table.column("influence", "Weight", searchable: false)
    } else {
      data_table.column("reason", "Why")
    },
  ]
}

pub view PairsTable(exhibits: [Exhibit], are_used: Bool, children: view()) {
  var query = Query { page_size: 10 }
  live rows = rows_of(exhibits)
  live columns = columns_for(are_used)
  live table = data_table.table(
    @rows,
    row => row.id,
    @columns,
    @query,
    default_sort: if are_used { "-influence" } else { "-growth" },
    on.query: @query = value,
  )

  task turn_to_first_page {
    restart on @rows

    @query.page = 1
  }

  <div class="toolbar">
    <p>children()</p>
    <TableSearch table={@table} label="Search these pairs"/>
  </div>
  <data_table.Table table={@table} label="Pairs of sales" class="pair-rows">
    view cell(row, field) { <Cell row={row} field={field}/> }
  </data_table.Table>
  <data_table.Footer table={@table} class="pages"/>
}

view Cell(row: PairRow, field: Str) {
  match field {
    "address" => {
      <button class="link" on.click={dashboard.open_home(row.home_id)}>{row.address}</button>
      <small class="swatch tone-{row.tone}">{row.details}</small>
    }
    "bought_for" => <Sale home_id={row.home_id} month={row.bought} price={row.bought_for}/>
    "sold_for" => <Sale home_id={row.home_id} month={row.sold} price={row.sold_for}/>
    "growth" => <strong>{percent_change(row.growth)}</strong>
    "index_growth" => if row.index_growth is some(growth) {
      {percent_change(growth)}
    } else {
      "none"
    }
    "influence" => "{(100.0 * row.influence).to_fixed(2)}%"
    else => "{row.reason}"
  }
}

view Sale(home_id: Size, month: Month, price: Int) {
  <span class="sale">{dollars(price)} " " <small>{month_name(month)}</small></span>
  if entries_for_sale(home_id, month).first() is some(spot) {
    <div class="marked"><Marks spot={spot}/></div>
  }
}
