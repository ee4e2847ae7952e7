// Lists the pairs behind the period's estimate, and those that were left out.
import widgets/tabs
import ../dashboard
import ../rules/evidence { Exhibit, Shelf, exhibits, pairs_on }
import ./pairs_table { PairsTable }
import ./wording { percent }

pub view PairsPanel() {
  var shelf = Shelf.inside

  // The list is long, so it waits for a drag to end.
  live period = dashboard.picker.chosen
  live has_estimate = dashboard.market.index.change(@period.from, @period.to) is not none
  live counts = Shelf.all.map(it => pairs_on(it, dashboard.market, @period).size)
  live found = exhibits(@shelf, dashboard.market, @period)

  if dashboard.market.sale_count() == 0 { return }
  <section class="panel pairs">
    <h2>"The pairs behind the estimate " <small>{@period.name()}</small></h2>
    <tabs.Tabs
      id="shelves"
      aria-label="Pairs"
      items={Shelf.all}
      selected={@shelf}
      on.select={@shelf = value}
    >
      view label(tab) { "{tab.label} " <b>{@counts[Int(tab)].with_commas()}</b> }
    </tabs.Tabs>
    <tabs.Panel id="shelves">
      if not @found.is_empty() {
        <PairsTable key={@shelf.name} exhibits={@found} are_used={@shelf is :inside | :outside}>
          {describe(@shelf, @found)}
        </PairsTable>
      } else if @shelf is :inside | :outside and not @has_estimate {
        <p class="muted">
          "The index has no estimate for this period, so no pairs are behind one."
        </p>
      } else {
        <p class="muted">"There are none for this period."</p>
      }
    </tabs.Panel>
  </section>
}

fn describe(shelf: Shelf, found: [Exhibit]) -> Text {
  weight = percent(found.sum(exhibit => exhibit.influence))
  match shelf {
    :inside => "These homes were bought, held or sold in the period. They carry {weight} of the estimate's weight."
    :outside if weight == "0%" =>
      "These lie before or after the period, and carry next to none of the weight."
    :outside => "These lie before or after the period, but help to tie its quarters together. They carry {weight} of the weight."
    :renovated => "A renovation was recorded between these sales, so they aren't the same home twice. The index leaves them out."
    :unusable => "These were sold twice in one quarter, or no chain of pairs connects them to the starting quarter."
  }
}
