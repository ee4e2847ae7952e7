// The layer over the chart that shows the period and takes the drags which change it.
import ../dashboard
import ../rules/calendar { Quarter, quarter_name }
import ./plot { quarter_at, x_of }
import ./wording { dollars, tenths }

pub view BrushLayer() {
  var hovered: Quarter? = none

  fn press(event: PointerEvent) {
    // No page test can hold another button down, so this is what keeps one from beginning a drag.
    claim before dashboard.begin_drag(pointer, button, _) {
      pointer == event.id and button == event.button
    }

    dashboard.begin_drag(event.id, event.button, quarter_at(event.x / event.width))
  }

  fn move(event: PointerEvent) {
    quarter = quarter_at(event.x / event.width)
    @hovered = if event.touch { none } else { quarter }
    dashboard.move_drag(event.id, quarter)
  }

  // The browser's menu can swallow the release of the main button, and the drag would then never
  // end. A finger that rests for a moment asks for that menu too, but goes on with its drag.
  fn open_menu(event: PointerEvent) {
    if not event.touch { dashboard.cancel_drag() }
  }

  period = dashboard.period

  <div
    class="brush-layer"
    class.on-edge={@hovered == period.from or @hovered == period.to}
    on.pointerdown={press(event)}
    on.pointermove={move(event)}
    on.pointerup={dashboard.end_drag(event.id)}
    on.pointercancel={if dashboard.picker.is_held_by(event.id) { dashboard.cancel_drag() }}
    on.contextmenu={open_menu(event)}
    on.pointerleave={@hovered = none}
  >
    <div
      class="brush"
      style.left="{x_of(period.from)}%"
      style.width="{x_of(period.to) - x_of(period.from)}%"
    ></div>
    if @hovered is some(quarter) and not dashboard.picker.is_dragging() {
      <Readout quarter={quarter}/>
    }
  </div>
}

view Readout(quarter: Quarter) {
  market = dashboard.market

  <div class="crosshair" class.flipped={x_of(quarter) > 50.0} style.left="{x_of(quarter)}%">
    <div class="readout">
      <strong>{quarter_name(quarter)}</strong>
      <p class="key median">
        if market.medians[quarter] is some(median) {
          "Median {dollars(median)}, of {market.deals[quarter].size.with_noun("sale", "sales")}"
        } else {
          "No sales"
        }
      </p>
      <p class="key index">
        if market.index.level(quarter) is some(level) {
          "Index {tenths(level)}, with {market.pairs_at(quarter).with_noun("pair", "pairs")}"
        } else {
          "No index value"
        }
      </p>
    </div>
  </div>
}
