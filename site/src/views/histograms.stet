// Every sale at each end of the period, by price, with the median that they add up to.
import ../dashboard
import ../rules/calendar { Quarter, quarter_name }
import ./axes { ScaleNote }
import ./bricks { Bins }
import ./tones { tone_of }
import ./wording { thousands }

pub view Histograms() {
  live bins = Bins(dashboard.segments, dashboard.period)

  <figure class="histograms">
    <Histogram bins={@bins} quarter={dashboard.period.from}/>
    <Histogram bins={@bins} quarter={dashboard.period.to}/>
    <div class="axis" aria-hidden="true">
      for i, tick in @bins.scale.ticks key i {
        <span style.left="{@bins.x_of(tick)}%">{@bins.scale.price_label(tick)}</span>
      }
    </div>
    <figcaption class="note">
      "Each brick is one sale. " <ScaleNote scale={@bins.scale}/>
    </figcaption>
  </figure>
}

view Histogram(bins: Bins, quarter: Quarter) {
  sales = dashboard.market.deals[quarter].size.with_noun("sale", "sales")

  <div class="histogram">
    <p class="title"><strong>{quarter_name(quarter)}</strong> " " <span>{sales}</span></p>
    <svg viewBox="0 0 100 100" preserveAspectRatio="none" aria-hidden="true">
      for i, path in bins.paths(dashboard.segments, quarter) key i {
        <path class="tone-{tone_of(dashboard.segments[i].group)}" d={path}/>
      }
    </svg>
    if dashboard.market.medians[quarter] is some(median) {
      x = bins.x_of(F64(median))
      <p class="marker" class.flipped={x > 65.0} style.left="{x}%">
        "Median {thousands(F64(median))}"
      </p>
    }
  </div>
}
