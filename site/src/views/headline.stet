// Says what happened in the period, in words and in figures.
import ../dashboard
import ../rules/comparison { Comparison }
import ../rules/market { Market }
import ./marks { Includes }
import ./verdict_words { longest_verdict, verdict_words }
import ./wording { dollars, movement, percent_change, signed, tenths }

pub view Headline() {
  comparison = dashboard.comparison

  <header class="headline" data-longest={longest_verdict}>
    <p class="scope">"{comparison.period.name()} · {dashboard.selection.label()}"</p>
    <h2>
      <span class="median">
        if comparison.median is some(growth) {
          "The median {movement(growth)}."
        } else {
          "There's no median to compare."
        }
      </span>
      " "
      <span class="index">
        if comparison.index is some(estimate) {
          "The same homes {movement(estimate.growth)}."
        } else {
          "The index has no answer."
        }
      </span>
    </h2>
    <p class="verdict">{verdict_words(dashboard.market, comparison.period)}</p>
    <Includes found={dashboard.included}/>
  </header>
  <Figures market={dashboard.market} comparison={comparison}/>
}

view Figures(market: Market, comparison: Comparison) {
  (from, to) = (comparison.period.from, comparison.period.to)
  medians = [from, to].map(quarter => market.medians[quarter].map(it => dollars(it)) else "none")
  levels = [from, to].map(quarter => market.index.level(quarter).map(tenths) else "none")

  <dl class="figures">
    <div><dt>"Median price"</dt><dd>{medians.join(" → ")}</dd></div>
    <div><dt>"Same-home index"</dt><dd>{levels.join(" → ")}</dd></div>
    <div>
      <dt>"Index change, 95% range"</dt>
      <dd>
        if comparison.index?.range is some(range) {
          "{percent_change(range.low)} to {percent_change(range.high)}"
        } else {
          "unknown"
        }
      </dd>
    </div>
    <div>
      <dt>"Gap between the changes"</dt>
      <dd>
        if comparison.gap() is some(gap) { "{signed(gap)} points" } else { "unknown" }
      </dd>
    </div>
  </dl>
}
