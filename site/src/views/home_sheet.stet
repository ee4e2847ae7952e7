// One home's record, and what the index says it's worth now.
import icons { Icon }
import widgets/dialog
import ../dashboard
import ../entries
import ../rules/amendment { set_aside_sales }
import ../rules/calendar { Month, last_quarter, month_name, quarter_name }
import ../rules/checking { included_in }
import ../rules/homes { Home, Sale }
import ../rules/ledger { Kind, Spot }
import ../rules/pairs { Pair, pairs_of }
import ../rules/selection { Selection }
import ../rules/valuation { Outlook, Valuation, value }
import ./entry_form { EntryForm }
import ./home_chart { HomeChart }
import ./marks { Includes, Marks, RemoveButton }
import ./sale_words { LastSaleWords, words_for_home, words_for_last_sale }
import ./storage_notice { StorageNotice }
import ./tones { tone_of }
import ./wording { dollars, movement, percent_change, thousands }

table answer(outlook: Outlook, words: LastSaleWords) -> Text {
  :more              | _ => "Very likely worth more than {words.it_last_sold_for}."
  :less              | _ => "Very likely worth less than {words.it_last_sold_for}."
  :too_close         | _ => "Too close to its {words.last_price} to call."
  :just_sold         | _ => "It has just sold, so {words.that_price} is the best guide."
  :renovated         | _ => "It's been renovated, and the index can't price that. These figures leave the work out."
  :renovated_at_sale | _ => "It was renovated in the month of its {words.last_sale}, so these figures may or may not include the work."
  :no_index          | _ => "No chain of pairs connects its {words.last_sale} to today."
}

pub view HomeSheet(home: Home) {
  live found = value(home, dashboard.homes)
  live neighborhood = Selection { groups: [:neighborhood(home.neighborhood)] }
  live included = included_in(@neighborhood, dashboard.homes, entries.ledger)

  <dialog.Sheet
    side={:right}
    class="home"
    aria-label={home.address}
    on.close={dashboard.close_home()}
  >
    <header>
      <hgroup>
        <h2>{home.address}</h2>
        <p class="swatch tone-{tone_of(:neighborhood(home.neighborhood))}">{home.description()}</p>
      </hgroup>
      <button class="ghost icon" aria-label="Close" on.click={dashboard.close_home()}>
        <Icon name={icons.x}/>
      </button>
    </header>
    <div>
      if @found is some(valuation) {
        words = words_for_last_sale(valuation)
        <p class="answer">{answer(valuation.outlook(), words)}</p>
        if words.note is some(note) { <p class="later">{note}</p> }
      } else {
        <p class="answer">
          "It has no {words_for_home(home).sale} on record, so there's no price to go on."
        </p>
      }
      <Includes found={@included}/>
    </div>
    if @found is some(valuation) {
      <Worth valuation={valuation}/>
      <HomeChart home={home} valuation={valuation}/>
      <Neighbors home={home} valuation={valuation}/>
    }
    <Record home={home}/>
    <StorageNotice/>
    <EntryForm home_id={home.id}/>
  </dialog.Sheet>
}

view Worth(valuation: Valuation) {
  <dl class="worth">
    <div>
      <dt>{words_for_last_sale(valuation).heading}</dt>
      <dd><b>{dollars(valuation.sale.price)}</b></dd>
      <dd>{month_name(valuation.sale.month)}</dd>
    </div>
    if valuation.outlook() is not :just_sold
        and valuation.growth_by(last_quarter) is some(estimate) {
      <div class="index">
        <dt>"Worth in {quarter_name(last_quarter)}"</dt>
        <dd><b>{thousands(valuation.price_after(estimate.growth))}</b></dd>
        if estimate.range is some(range) {
          (low, high) = (valuation.price_after(range.low), valuation.price_after(range.high))
          <dd>"95% range {thousands(low)} to {thousands(high)}"</dd>
        }
      </div>
    }
  </dl>
}

view Neighbors(home: Home, valuation: Valuation) {
  period = dashboard.period

  <p class="neighbors">
    "Its value is taken to follow the index for all of {home.neighborhood.label}"
    if valuation.index.change(period.from, period.to) is some(estimate) {
      ", which {movement(estimate.growth)} from {period.name()}"
    }
    "."
  </p>
}

// `spots` has its entries, and is empty if it's as the town's records have it.
data Event { month: Month, text: Text, note: Text = "", spots: List<Spot> }

// The home's sales and renovations, oldest first.
fn events(home: Home) -> List<Event> {
  pairs = pairs_of(home)
  var found = home.history.renovations.map(month => {
    Event { month, text: "Renovated", spots: entries_in(month, home, [:renovation]) }
  })

  for i, sale in home.history.sales {
    note = match pairs.first_where(pair => pair.sold == sale) {
      some(pair) => describe(pair)
      none if i == 0 => ""
      none => "No pair, as the sale before it is set aside."
    }

    found.push(Event { ..sale_event(sale, home), note })
  }

  found += set_aside_sales(entries.records[home.id], entries.ledger)
    .map(sale => sale_event(sale, home))
  found.sorted_by(event => event.month)
}

fn sale_event(sale: Sale, home: Home) -> Event {
  spots = entries_in(sale.month, home, [:sale, :set_aside, :correction])
  Event { month: sale.month, text: "Sold for {dollars(sale.price)}", spots }
}

fn entries_in(month: Month, home: Home, kinds: [Kind]) -> List<Spot> {
  kinds.map(kind => Spot { home_id: home.id, kind, month }).filter(spot => entries.ledger.has(spot))
}

fn describe(pair: Pair) -> Text {
  change = "{percent_change(pair.growth())} since {month_name(pair.bought.month)}"
  if pair.is_renovated { return "{change}. Excluded for renovation." }
  if pair.from() == pair.to() { "{change}. Unused, as it's within one quarter." } else { change }
}

view Record(home: Home) {
  <ol class="record" tabindex="-1">
    for event in events(home) key (event.month, event.text) {
      <li>
        <time>{month_name(event.month)}</time>
        " "
        <div>
          <strong>{event.text}</strong>
          if event.spots.first() is some(spot) { " " <Marks spot={spot}/> }
          " "
          <small>{event.note}</small>
        </div>
        // A second mark gets a line of its own, so that it's plain which button removes which.
        for i, spot in event.spots key spot.kind {
          if i > 0 { " " <div class="second"><Marks spot={spot}/></div> }
          <RemoveButton spot={spot}/>
        }
      </li>
    }
  </ol>
}
