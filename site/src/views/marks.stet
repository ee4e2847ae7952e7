// Shows which figures come from entries, and lets one be removed.
import icons { Icon }
import ../dashboard
import ../entries
import ../rules/calendar { Month, month_name }
import ../rules/checking { Included, needs_checking }
import ../rules/ledger { Kind, Spot }
import ./wording { dollars }

// The home's entries of those kinds in that month, in the order of `kinds`.
pub fn entries_in(home_id: Size, month: Month, kinds: [Kind]) -> List<Spot> {
  kinds.map(kind => Spot { home_id, kind, month }).filter(spot => entries.ledger.has(spot))
}

// Only a sale that's set aside can have two, and no pair has one of those.
pub fn entries_for_sale(home_id: Size, month: Month) -> List<Spot> {
  entries_in(home_id, month, [:sale, :set_aside, :correction])
}

pub fn recorded_price(correction: Spot) -> Text {
  sale = entries.records[correction.home_id].history.sale_in(correction.month)
  dollars((sale else panic("only a recorded sale can be corrected")).price)
}

pub view Marks(spot: Spot) {
  <span class="marks">
    <span class="badge primary">
      match spot.kind {
        :sale | :renovation => "Entered"
        :correction => "Corrected from {recorded_price(spot)}"
        :set_aside => "Set aside"
      }
    </span>
    if needs_checking(spot, dashboard.homes) { " " <CheckBadge/> }
  </span>
}

pub view CheckBadge() {
  <span class="badge warning">"Check this price"</span>
}

pub view Includes(found: Included) {
  if found.entries == 0 { return }
  <p class="includes">
    "Includes {found.entries.with_commas()} of your entries."
    if found.to_check > 0 {
      " "
      <strong class="warning">
        "{found.to_check.with_noun("price needs", "prices need")} checking."
      </strong>
    }
  </p>
}

pub view RemoveButton(spot: Spot) {
  address = entries.records[spot.home_id].address

  <button
    class="ghost icon small"
    title="Remove"
    aria-label="Remove the {spot.kind.noun} of {address} in {month_name(spot.month)}"
    on.click={entries.remove(spot)}
  >
    <Icon name={icons.trash_2}/>
  </button>
}
