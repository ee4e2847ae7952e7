// The notes and labels that the drawings share for their axes.
import ../rules/calendar { all_quarters, year_of }
import ./plot { Scale }

pub view ScaleNote(scale: Scale, ranges: [(F64, F64)?] = []) {
  if not scale.is_log { return }
  <span class="scale-note muted">
    "The figures are far apart, so this is a log scale."
    if ranges.filter_map(it => it).any(((low, high)) => not scale.has(low) or not scale.has(high)) {
      " The range goes off the chart."
    }
  </span>
}

pub view Years() {
  <div class="years" aria-hidden="true">
    for quarter in all_quarters if quarter % 4 == 0 { <span>{year_of(quarter)}</span> }
  </div>
}
