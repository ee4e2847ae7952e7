// A strip under the main chart that divides each quarter's sales among the groups.
import ../dashboard
import ../rules/calendar { all_quarters }
import ../rules/market { Market }
import ../rules/mix { Segment }
import ./plot { column_width }
import ./tones { tone_of }

// Returns an SVG path for each segment. The cheapest is at the bottom.
fn layers(market: Market, segments: [Segment]) -> List<Text> {
  var paths = List.filled(segments.size, Text(""))
  across = (0.94 * column_width).to_fixed(2)
  for quarter in all_quarters {
    left = ((F64(quarter) + 0.03) * column_width).to_fixed(2)
    var bottom = 100.0
    for i, segment in segments {
      height = 100.0 * (segment.share(market, quarter) else continue)
      paths[i].add("M{left} {bottom.to_fixed(1)}h{across}v-{height.to_fixed(1)}h-{across}Z")
      bottom -= height
    }
  }

  paths
}

pub view Ribbon() {
  <div class="ribbon" aria-hidden="true">
    <span>"Mix"</span>
    <svg viewBox="0 0 100 100" preserveAspectRatio="none">
      for i, path in layers(dashboard.market, dashboard.segments) key i {
        <path class="tone-{tone_of(dashboard.segments[i].group)}" d={path}/>
      }
    </svg>
  </div>
}
