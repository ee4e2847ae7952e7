// The controls that choose which homes the index is built from.
import ../dashboard
import ../rules/selection { Facet }
import ./tones { tone_of }
import ./town_map { TownMap }

pub view Filters() {
  <aside class="panel filters" aria-label="Which homes">
    <header>
      <h2>"Which homes?"</h2>
      <button
        class="ghost small"
        disabled={dashboard.selection.groups.is_empty()}
        on.click={dashboard.clear_selection()}
      >
        "Show all"
      </button>
    </header>
    <fieldset class="on-map">
      <legend>"Click a neighborhood, or several"</legend>
      <TownMap/>
    </fieldset>
    for facet in Facet.all { <Chips facet={facet}/> }
    <Tally/>
  </aside>
}

view Chips(facet: Facet) {
  <fieldset class.off-map={facet is :neighborhood}>
    <legend>{facet.label}</legend>
    <div class="chips">
      for i, group in facet.groups() key i {
        <button
          class="small tone-{tone_of(group)}"
          aria-pressed={dashboard.selection.groups.has(group)}
          on.click={dashboard.toggle(group)}
        >
          {group.label()}
        </button>
      }
    </div>
  </fieldset>
}

// Accounts for every pair among the selected homes, over all eight years.
view Tally() {
  market = dashboard.market

  <dl class="tally">
    <Count label="Homes" count={market.home_count}/>
    <Count label="Sales, 2019–2026" count={market.sale_count()}/>
    <Count label="Pairs of sales" count={market.pairs.size}/>
    <Count class="part used" label="In the index" count={market.pair_count(:used)}/>
    <Count class="part" label="Renovated, so excluded" count={market.pair_count(:renovated)}/>
    <Count class="part" label="Within one quarter" count={market.pair_count(:same_quarter)}/>
    <Count class="part" label="Not chained to the start" count={market.pair_count(:unchained)}/>
  </dl>
}

view Count(label: Str, count: Int, ...div) {
  <div ...><dt>{label}</dt><dd>{count.with_commas()}</dd></div>
}
