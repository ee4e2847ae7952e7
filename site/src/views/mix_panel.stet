// Shows how the mix of homes that sold changed between the two ends of the period.
import fields
import extra/data_table
import widgets/tabs
import ../dashboard
import ../rules/calendar { quarter_name }
import ../rules/mix { Shift, shifts }
import ../rules/selection { Facet }
import ./histograms { Histograms }
import ./sale_words { words_for_period }
import ./tones { tone_of }
import ./wording { percent, percent_change, thousands }

pub view MixPanel() {
  live found = shifts(dashboard.market, dashboard.segments, dashboard.period)

  if dashboard.market.sale_count() == 0 { return }
  <section class="panel mix">
    <header>
      <h2>"Which homes were selling"</h2>
      <tabs.Tabs
        id="facets"
        aria-label="Split sales by"
        items={Facet.all}
        selected={dashboard.facet}
        on.select={dashboard.split_by(value)}
      >
        view label(facet) { {facet.label} }
      </tabs.Tabs>
    </header>
    <tabs.Panel id="facets">
      if @found.is_empty() {
        words = words_for_period(dashboard.market, dashboard.period)
        <p class="muted">
          "There's no mix to compare, since one end of this period had no {words.sale}s."
        </p>
      } else {
        <p class="summary">{summarize(@found)}</p>
        <div class="sides">
          <Histograms/>
          <ShiftTable found={@found}/>
        </div>
      }
    </tabs.Panel>
  </section>
}

fn summarize(found: [Shift]) -> Text {
  ranked = found.sorted_by(shift => shift.after - shift.before)
  (loser, gainer) = (ranked[0], ranked[ranked.size - 1])
  if ranked.size == 1 {
    return "Every sale here is in one group, so try splitting them another way."
  }

  if not found.any(shift => shift.is_notable) { return "These shares of the sales hardly changed." }

  "{gainer.group.label()} went from {percent(gainer.before)} to {percent(gainer.after)} of sales, "
    + "while {loser.group.label()} went from {percent(loser.before)} to {percent(loser.after)}."
}

data ShiftRow {
  name: Text,
  tone: Int,
  price: Int?,
  before: F64,
  after: F64,
  shift: F64,
  growth: F64?,
}

ShiftRow is fields.Fields

fn row_of(shift: Shift) -> ShiftRow {
  ShiftRow {
    name: shift.group.label(),
    tone: tone_of(shift.group),
    price: shift.typical_price.map(price => Int(price)),
    before: shift.before,
    after: shift.after,
    shift: shift.after - shift.before,
    growth: shift.growth,
  }
}

view ShiftTable(found: [Shift]) {
  live columns = [
    data_table.column("name", dashboard.facet.label),
    data_table.column("price", "Typical"),
    data_table.column("shift", "Share of sales"),
    data_table.column("growth", "Same homes"),
  ]
  live table = data_table.table(found.map(row_of), row => row.name, @columns)
  live widest =
    found.map(shift => max(shift.before, shift.after)).max() else panic("the table has no rows")

  <div>
    <data_table.Table table={@table} label="The shift in the mix" class="shifts" cards={false}>
      view cell(row, field) {
        match field {
          "name" => <span class="swatch tone-{row.tone}">{row.name}</span>
          "price" => if row.price is some(price) { {thousands(F64(price))} } else { "no sales" }
          "shift" => <ShareBars row={row} widest={@widest}/>
          else => if row.growth is some(growth) {
            <b>{percent_change(growth)}</b>
          } else {
            "no index"
          }
        }
      }
    </data_table.Table>
    <p class="note">
      "Shares go from {quarter_name(dashboard.period.from)} (pale) to "
      "{quarter_name(dashboard.period.to)}. “Same homes” is the change in that group's own index."
    </p>
  </div>
}

view ShareBars(row: ShiftRow, widest: F64) {
  <div class="shares tone-{row.tone}">
    <div class="bars">
      <i class="before" style.width="{100.0 * row.before / widest}%"></i>
      <i class="after" style.width="{100.0 * row.after / widest}%"></i>
    </div>
    <span>"{percent(row.before)} → {percent(row.after)}"</span>
  </div>
}
