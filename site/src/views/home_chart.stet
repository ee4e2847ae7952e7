// One home's sales, drawn over the path that its neighborhood's index gives its last price.
import ../rules/calendar { Month, all_quarters, month_count }
import ../rules/homes { Home }
import ../rules/pairs { pairs_of }
import ../rules/valuation { Valuation }
import ./axes { ScaleNote, Years }
import ./plot { Scale, band_between, line_through }
import ./sale_words { words_for_last_sale }

// Each list has an item for each quarter, in dollars.
data Track { worths: List<F64?>, ranges: List<(F64, F64)?>, scale: Scale }

fn track_of(home: Home, valuation: Valuation) -> Track {
  estimates = all_quarters.map(quarter => valuation.growth_by(quarter))
  worths = estimates.map(estimate => estimate.map(it => valuation.price_after(it.growth)))
  ranges = all_quarters.map(quarter => {
    if quarter < valuation.sale.quarter() { return none }
    range = try estimates[quarter]?.range
    some((valuation.price_after(range.low), valuation.price_after(range.high)))
  })

  bounds = ranges.filter_map(range => range).flat_map(((low, high)) => [low, high])
  prices = home.history.sales.map(sale => F64(sale.price))
  scale = Scale.fitting(worths.filter_map(it => it) + prices, 10_000.0, bounds: bounds)
  Track { worths, ranges, scale }
}

fn x_of_month(month: Month) -> F64 { 100.0 * (F64(month) + 0.5) / F64(month_count) }

// On a phone, a renovation's label is this many months wide.
const label_months = 28

// The renovations that have room for a label.
fn labeled(renovations: [Month]) -> List<Month> {
  var found = List<Month>()
  for month in renovations.sorted() {
    if found.all(earlier => month - earlier >= label_months) { found.push(month) }
  }

  found
}

pub view HomeChart(home: Home, valuation: Valuation) {
  live track = track_of(home, valuation)

  scale = @track.scale
  with_labels = labeled(home.history.renovations)
  words = words_for_last_sale(valuation)

  <figure class="chart home-chart">
    <div class="plot" role="img" aria-label="This home's sales, and its neighborhood's index">
      for i, tick in scale.ticks key i {
        <div class="gridline" style.top="{scale.y_of(tick)}%">
          <span class="level">{scale.price_label(tick)}</span>
        </div>
      }
      <svg viewBox="0 0 100 100" preserveAspectRatio="none">
        <path class="band index" d={band_between(@track.ranges, scale)}/>
        <path class="line index" d={line_through(@track.worths, scale)}/>
        for i, pair in pairs_of(home) key i {
          <line
            class="line pair"
            class.excluded={pair.is_renovated}
            x1={x_of_month(pair.bought.month)}
            y1={scale.y_of(F64(pair.bought.price))}
            x2={x_of_month(pair.sold.month)}
            y2={scale.y_of(F64(pair.sold.price))}
          />
        }
      </svg>
      for i, month in home.history.renovations key i {
        <div class="renovation" style.left="{x_of_month(month)}%">
          if with_labels.has(month) { <span>"Renovated"</span> }
        </div>
      }
      for i, sale in home.history.sales key i {
        <i
          class="dot sale"
          style.left="{x_of_month(sale.month)}%"
          style.top="{scale.y_of(F64(sale.price))}%"
        ></i>
      }
    </div>
    <Years/>
    <figcaption class="legend">
      <span class="key sale">"Its sales"</span>
      <span class="key index">"Its {words.last_price}, moved by the index"</span>
      <ScaleNote scale={scale} ranges={@track.ranges}/>
    </figcaption>
  </figure>
}
