// Takes a sale, a renovation or a correction for one home, or sets one of its sales aside.
import ../entries { Problem }
import ../rules/calendar { Month, first_year, last_year, month_name, month_names, month_of }
import ../rules/ledger { Kind, Spot }
import ./refusals { explain_problem }

type Answer = taken(Spot) | refused(Problem)

pub view EntryForm(home_id: Size) {
  var kind = Kind.sale
  var year = last_year
  var month = 12
  var price = ""
  var answer: Answer? = none

  fn enter() {
    chosen = month_of(@year, @month) else panic("the selects have only the calendar's months")
    spot = Spot { home_id, kind: @kind, month: chosen }
    entries.add(spot, @price) catch problem {
      @answer = :refused(problem)
      return
    }

    @price = ""
    @answer = :taken(spot)
  }

  <form class="entry-form" aria-label="Add to its record" on.submit={enter()}>
    <h3>"Add to its record"</h3>
    // The answer goes above the fields, since the button is at the very end of the sheet.
    if @answer is some(:refused(problem)) and explain_problem(problem) is some(reason) {
      <p class="danger" role="alert">{reason}</p>
    }
    <p class="muted" role="status">
      if @answer is some(:taken(spot)) and entries.ledger.has(spot) {
        "Added the {spot.kind.noun} in {month_name(spot.month)}."
      }
    </p>
    <div class="fields">
      <label class="kind">
        "Entry"
        <select value={edit @kind}>
          for it in Kind.all { <option value={it.name}>{it.label}</option> }
        </select>
      </label>
      <label>
        "Month"
        <select value={edit @month}>
          for it in 1..=12 { <option value={it}>{month_names[it - 1]}</option> }
        </select>
      </label>
      <label>
        "Year"
        <select value={edit @year}>
          for it in first_year..=last_year { <option value={it}>{it}</option> }
        </select>
      </label>
      if @kind.has_price {
        <label>
          "Price"
          <input inputmode="numeric" autocomplete="off" value={edit @price}/>
        </label>
      }
      <button class="primary">"Add entry"</button>
    </div>
  </form>
}
