// The main chart, which has the median and the index on one scale.
import ../dashboard
import ../rules/calendar { Quarter, all_quarters, quarter_name }
import ../rules/market { Market }
import ./axes { ScaleNote, Years }
import ./brush { BrushLayer }
import ./plot { Scale, band_between, column_width, line_through, x_of }
import ./ribbon { Ribbon }
import ./wording { brief }

// Each list has an item for each quarter, with 100 for the starting quarter's level.
data Series { medians: List<F64?>, levels: List<F64?>, ranges: List<(F64, F64)?>, scale: Scale }

// The records alone always get an even scale, even where a thin market's range is very wide.
fn series_of(market: Market, base_price: F64, has_entries: Bool = false) -> Series {
  index = market.index
  medians = market.medians.map(median => median.map(price => 100.0 * F64(price) / base_price))
  levels = all_quarters.map(quarter => index.level(quarter))
  ranges = all_quarters.map(quarter => {
    index.change(index.start, quarter)?.range.map(range => (100.0 * range.low, 100.0 * range.high))
  })

  bounds = ranges.filter_map(range => range).flat_map(((low, high)) => [low, high])
  values = (medians + levels).filter_map(value => value)
  scale = if has_entries {
    Scale.fitting(values, 5.0, bounds: bounds)
  } else {
    Scale.around(values + bounds, 5.0)
  }

  Series { medians, levels, ranges, scale }
}

pub view Chart(base_price: F64) {
  live series = series_of(dashboard.market, base_price, has_entries: dashboard.included.entries > 0)

  <figure class="chart">
    <div class="brushable">
      <Plot series={@series} base_price={base_price}/>
      <Ribbon/>
      <BrushLayer/>
    </div>
    <Years/>
    <figcaption class="legend">
      <span class="key median">"Median of all sales"</span>
      <span class="key index">"Same-home index, with its 95% range"</span>
      <span class="key ramp">
        "Mix of sales by {dashboard.facet.label.lower_ascii()} (darker is pricier)"
      </span>
      if @series.levels.has(none) { <span class="key hatched">"No index value"</span> }
      <ScaleNote scale={@series.scale} ranges={@series.ranges}/>
    </figcaption>
  </figure>
}

view Plot(series: Series, base_price: F64) {
  <div class="plot" role="img" aria-label="The median price and the same-home index, by quarter">
    for i, tick in series.scale.ticks key i {
      <div class="gridline" class.base={tick == 100.0} style.top="{series.scale.y_of(tick)}%">
        <span class="level">
          {if series.scale.is_log { brief(tick) } else { tick.to_fixed(0) }}
        </span>
        <span class="price">{series.scale.price_label(base_price * tick / 100.0)}</span>
      </div>
    }
    for quarter in all_quarters if series.levels[quarter] is none {
      <div
        class="unchained"
        data-quarter={quarter_name(quarter)}
        style.left="{F64(quarter) * column_width}%"
        style.width="{column_width}%"
      ></div>
    }
    <svg viewBox="0 0 100 100" preserveAspectRatio="none">
      <path class="band index" d={band_between(series.ranges, series.scale)}/>
      <path class="line median" d={line_through(series.medians, series.scale)}/>
      <path class="line index" d={line_through(series.levels, series.scale)}/>
    </svg>
    <Dots name="median" values={series.medians} scale={series.scale}/>
    <Dots name="index" values={series.levels} scale={series.scale}/>
  </div>
}

// A value with no neighbor has no line, so each one also gets a dot.
view Dots(name: Literal, values: [F64?], scale: Scale) {
  for quarter in all_quarters {
    value = values[quarter] else continue
    <i
      class="dot {name}"
      data-quarter={quarter_name(quarter)}
      style.left="{x_of(quarter)}%"
      style.top="{scale.y_of(value)}%"
    ></i>
  }
}
