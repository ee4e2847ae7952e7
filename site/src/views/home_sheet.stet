// One home's sheet, which has what the index says it's worth now, its record and the entry form.
import icons { Icon }
import widgets/dialog
import ../dashboard
import ../entries
import ../rules/calendar { last_quarter, month_name, quarter_name }
import ../rules/checking { included_in }
import ../rules/homes { Home }
import ../rules/selection { Selection }
import ../rules/valuation { Outlook, Valuation, value }
import ./entry_form { EntryForm }
import ./home_chart { HomeChart }
import ./home_record { HomeRecord }
import ./marks { Includes }
import ./sale_words { LastSaleWords, words_for_home, words_for_last_sale }
import ./storage_notice { StorageNotice }
import ./tones { tone_of }
import ./wording { dollars, movement, thousands }

table answer(outlook: Outlook, words: LastSaleWords) -> Text {
  :more              | _ => "Very likely worth more than {words.it_last_sold_for}."
  :less              | _ => "Very likely worth less than {words.it_last_sold_for}."
  :too_close         | _ => "Too close to its {words.last_price} to call."
  :just_sold         | _ => "It has just sold, so {words.that_price} is the best guide."
  :renovated         | _ => "It's been renovated, and the index can't price that. These figures leave the work out."
  :renovated_at_sale | _ => "It was renovated in the month of its {words.last_sale}, so these figures may or may not include the work."
  :no_index          | _ => "No chain of pairs connects its {words.last_sale} to today."
}

pub view HomeSheet(home: Home) {
  live found = value(home, dashboard.homes)
  live neighborhood = Selection { groups: [:neighborhood(home.neighborhood)] }
  live included = included_in(@neighborhood, dashboard.homes, entries.ledger)

  <dialog.Sheet
    side={:right}
    class="home"
    aria-label={home.address}
    on.close={dashboard.close_home()}
  >
    <header>
      <hgroup>
        <h2>{home.address}</h2>
        <p class="swatch tone-{tone_of(:neighborhood(home.neighborhood))}">{home.description()}</p>
      </hgroup>
      <button class="ghost icon" aria-label="Close" on.click={dashboard.close_home()}>
        <Icon name={icons.x}/>
      </button>
    </header>
    <div>
      if @found is some(valuation) {
        words = words_for_last_sale(valuation)
        <p class="answer">{answer(valuation.outlook(), words)}</p>
        if words.note is some(note) { <p class="later">{note}</p> }
      } else {
        <p class="answer">
          "It has no {words_for_home(home).sale} on record, so there's no price to go on."
        </p>
      }
      <Includes found={@included}/>
    </div>
    if @found is some(valuation) {
      <Worth valuation={valuation}/>
      <HomeChart home={home} valuation={valuation}/>
      <Neighbors home={home} valuation={valuation}/>
    }
    <HomeRecord home={home}/>
    <StorageNotice/>
    <EntryForm home_id={home.id}/>
  </dialog.Sheet>
}

view Worth(valuation: Valuation) {
  <dl class="worth">
    <div>
      <dt>{words_for_last_sale(valuation).heading}</dt>
      <dd><b>{dollars(valuation.sale.price)}</b></dd>
      <dd>{month_name(valuation.sale.month)}</dd>
    </div>
    if valuation.outlook() is not :just_sold
        and valuation.growth_by(last_quarter) is some(estimate) {
      <div class="index">
        <dt>"Worth in {quarter_name(last_quarter)}"</dt>
        <dd><b>{thousands(valuation.price_after(estimate.growth))}</b></dd>
        if estimate.range is some(range) {
          (low, high) = (valuation.price_after(range.low), valuation.price_after(range.high))
          <dd>"95% range {thousands(low)} to {thousands(high)}"</dd>
        }
      </div>
    }
  </dl>
}

view Neighbors(home: Home, valuation: Valuation) {
  period = dashboard.period

  <p class="neighbors">
    "Its value is taken to follow the index for all of {home.neighborhood.label}"
    if valuation.index.change(period.from, period.to) is some(estimate) {
      ", which {movement(estimate.growth)} from {period.name()}"
    }
    "."
  </p>
}
