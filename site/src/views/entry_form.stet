// Takes a sale, a renovation or a correction for one home, or sets one of its sales aside.
import ../entries { Unreadable }
import ../rules/calendar { Month, first_year, last_year, month_name, month_names, month_of }
import ../rules/ledger { Entry, Kind, Refusal, Spot }
import ../rules/typed_price { BadPrice, read_price }
import ./refusals { explain_price, explain_refusal, unreadable_refusal }

type Answer = taken(Spot) | refused(Text) | unreadable

pub view EntryForm(home_id: Size) {
  var kind = Kind.sale
  var year = last_year
  var month = 12
  var price = ""
  var answer: Answer? = none

  fn enter() {
    // This comes before any fault in the price, since mending that wouldn't help.
    if not entries.can_read_saved() { fail Unreadable {} }
    chosen = month_of(@year, @month) else panic("the selects have only the calendar's months")
    spot = Spot { home_id, kind: @kind, month: chosen }
    entries.add(Entry { spot, price: if @kind.has_price { read_price(@price) } else { none } })
    @price = ""
    @answer = :taken(spot)
  }

  fn submit() {
    enter() catch problem {
      @answer = match problem {
        BadPrice(it) => Answer.refused(explain_price(it))
        Refusal(it) => Answer.refused(explain_refusal(it))
        Unreadable(_) => Answer.unreadable
      }
    }
  }

  <form class="entry-form" aria-label="Add to its record" on.submit={submit()}>
    <h3>"Add to its record"</h3>
    // The answer goes above the fields, since the button is at the very end of the sheet.
    if @answer is some(:refused(reason)) { <p class="danger" role="alert">{reason}</p> }
    if @answer is some(:unreadable) and entries.is_unreadable {
      <p class="danger" role="alert">{unreadable_refusal}</p>
    }
    <p class="muted" role="status">
      if @answer is some(:taken(spot)) and entries.ledger.has(spot) {
        "Added the {spot.kind.noun} in {month_name(spot.month)}."
      }
    </p>
    <div class="fields">
      <label class="kind">
        "Entry"
        <select value={edit @kind}>
          for it in Kind.all { <option value={it.name}>{it.label}</option> }
        </select>
      </label>
      <label>
        "Month"
        <select value={edit @month}>
          for it in 1..=12 { <option value={it}>{month_names[it - 1]}</option> }
        </select>
      </label>
      <label>
        "Year"
        <select value={edit @year}>
          for it in first_year..=last_year { <option value={it}>{it}</option> }
        </select>
      </label>
      if @kind.has_price {
        <label>
          "Price"
          <input inputmode="numeric" autocomplete="off" value={edit @price}/>
        </label>
      }
      <button class="primary">"Add entry"</button>
    </div>
  </form>
}
