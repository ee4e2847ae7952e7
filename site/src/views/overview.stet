// The top panel, which has the chart and the controls for it.
import ../dashboard
import ../rules/calendar { Quarter, all_quarters, last_quarter, quarter_name }
import ../rules/comparison { divergences }
import ../rules/period_picker { End }
import ./chart { Chart }
import ./headline { Headline }
import ./marks { Includes }
import ./quarter_select { QuarterSelect }
import ./sale_words { words_for_selection }
import ./wording { signed }

pub view Overview() {
  <section class="panel overview">
    if dashboard.market.base_price() is some(price) {
      <Headline/>
      <Chart base_price={F64(price)}/>
      <Gaps/>
      <Divergences/>
      <div class="controls">
        <EndSelect
          end={:from}
          label="From"
          choices={all_quarters[..last_quarter]}
          chosen={dashboard.period.from}
        />
        <EndSelect end={:to} label="To" choices={all_quarters[1..]} chosen={dashboard.period.to}/>
        <QuarterSelect
          label="Index starts in"
          choices={all_quarters}
          chosen={dashboard.start}
          on.pick={dashboard.start_at(value)}
        />
      </div>
      <Counts/>
    } else {
      <div class="empty">
        <h2>"No home like that has {words_for_selection(dashboard.market).sold}"</h2>
        <p>"Choose more neighborhoods, sizes or property types."</p>
        <Includes found={dashboard.included}/>
        <button on.click={dashboard.clear_selection()}>"Show all homes"</button>
      </div>
    }
  </section>
}

view Divergences() {
  live found = divergences(dashboard.market)

  <div class="divergences">
    if @found.is_empty() {
      "Drag across the chart to pick a period."
    } else {
      "Drag across the chart, or see where the lines part:"
    }
    for i, comparison in @found key i {
      gap = comparison.gap() else panic("a divergence has both figures")
      <button
        class="small"
        aria-pressed={comparison.period == dashboard.period}
        on.click={dashboard.choose_period(comparison.period)}
      >
        "{comparison.period.name()} " <b>{signed(gap)}</b>
      </button>
    }
  </div>
}

// Two of these do for the keyboard what dragging does. One that's removed while it has the focus
// hears no blur, so each also starts afresh when it gets the focus.
view EndSelect(end: End, label: Str, choices: [Quarter], chosen: Quarter) {
  <QuarterSelect
    label={label}
    choices={choices}
    chosen={chosen}
    on.pick={dashboard.pick_end(end, value)}
    on.focus={dashboard.finish_picking()}
    on.blur={dashboard.finish_picking()}
  />
}

// The chart's readout needs a mouse, so its counts are here too, for the two ends of the period.
view Counts() {
  <p class="counts">"{counts_at(dashboard.period.from)} {counts_at(dashboard.period.to)}"</p>
}

fn counts_at(quarter: Quarter) -> Text {
  sales = dashboard.market.deals[quarter].size.with_noun("sale", "sales")
  pairs = dashboard.market.pairs_at(quarter).with_noun("pair", "pairs")
  "{quarter_name(quarter)} has {sales} and {pairs} that the index uses."
}

// Explains the quarters that have no index value, and offers a better start if there is one.
view Gaps() {
  market = dashboard.market
  missing = all_quarters.count(quarter => not market.index.covers(quarter))

  if missing == 0 { return }
  <div class="gaps" role="note">
    <p>
      "No chain of pairs connects {missing.with_noun("quarter", "quarters")} to "
      "{quarter_name(dashboard.start)}, so the index has no value there."
    </p>
    if market.better_start() is some(better) {
      <button class="small" on.click={dashboard.start_at(better)}>
        "Start in {quarter_name(better)}"
      </button>
    }
  </div>
}
