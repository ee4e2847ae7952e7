// Lists a home's sales and renovations, with the entries that made or changed them.
import ../entries
import ../rules/amendment { set_aside_sales }
import ../rules/calendar { Month, month_name }
import ../rules/homes { Home, Sale }
import ../rules/ledger { Spot }
import ../rules/pairs { Pair, pairs_of }
import ./marks { Marks, RemoveButton, entries_for_sale, entries_in }
import ./wording { dollars, percent_change }

// `spots` has its entries, and is empty if it's as the town's records have it.
data Event { month: Month, text: Text, note: Text = "", spots: List<Spot> }

// The home's sales and renovations, oldest first.
fn events(home: Home) -> List<Event> {
  pairs = pairs_of(home)
  var found = home.history.renovations.map(month => {
    Event { month, text: "Renovated", spots: entries_in(home.id, month, [:renovation]) }
  })

  for i, sale in home.history.sales {
    note = match pairs.first_where(pair => pair.sold == sale) {
      some(pair) => describe(pair)
      none if i == 0 => ""
      none => "No pair, as the sale before it is set aside."
    }

    found.push(Event { ..sale_event(sale, home), note })
  }

  found += set_aside_sales(entries.records[home.id], entries.ledger)
    .map(sale => sale_event(sale, home))
  found.sorted_by(event => event.month)
}

fn sale_event(sale: Sale, home: Home) -> Event {
  spots = entries_for_sale(home.id, sale.month)
  Event { month: sale.month, text: "Sold for {dollars(sale.price)}", spots }
}

fn describe(pair: Pair) -> Text {
  change = "{percent_change(pair.growth())} since {month_name(pair.bought.month)}"
  if pair.is_renovated { return "{change}. Excluded for renovation." }
  if pair.from() == pair.to() { "{change}. Unused, as it's within one quarter." } else { change }
}

pub view HomeRecord(home: Home) {
  <ol class="record" tabindex="-1">
    for event in events(home) key (event.month, event.text) {
      <li>
        <time>{month_name(event.month)}</time>
        " "
        <div>
          <strong>{event.text}</strong>
          if event.spots.first() is some(spot) { " " <Marks spot={spot}/> }
          " "
          <small>{event.note}</small>
        </div>
        // A second mark gets a line of its own, so that it's plain which button removes which.
        for i, spot in event.spots key spot.kind {
          if i > 0 { " " <div class="second"><Marks spot={spot}/></div> }
          <RemoveButton spot={spot}/>
        }
      </li>
    }
  </ol>
}
