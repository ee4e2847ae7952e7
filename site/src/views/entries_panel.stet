// Lists every entry, whatever is selected.
import fields
import extra/data_table { Query }
import widgets/dialog
import ../dashboard
import ../entries
import ../rules/calendar { Month, month_name }
import ../rules/checking { needs_checking }
import ../rules/entry_file { header }
import ../rules/ledger { Entry, Kind, Spot }
import ./entry_files { FileButtons, FileOutcome, forget_outcome }
import ./marks { CheckBadge, RemoveButton, recorded_price }
import ./storage_notice { StorageNotice }
import ./table_search { TableSearch }
import ./tones { tone_of }
import ./wording { dollars }

action ask_to_remove_all() {
  skip if running

  entries.reread()
  loop {
    was_unreadable = entries.is_unreadable
    effect = if was_unreadable {
      "The unreadable entries will be discarded."
    } else {
      "Every figure goes back to the town's records."
    }

    is_sure = await dialog.confirm(
      "Remove all of your entries?",
      detail: "{effect} This can't be undone.",
      accept: "Remove them all",
      is_destructive: true,
    )
    if not is_sure { return }

    // A yes only counts for what was asked, and another tab may have changed that meanwhile.
    entries.reread()
    if entries.is_unreadable == was_unreadable { break }
  }

  entries.remove_all()
  forget_outcome()
}

pub view EntriesPanel() {
  count = entries.ledger.size()

  <section class="panel entries" tabindex="-1">
    <header>
      <h2>"Your entries"</h2>
      <div class="row">
        <FileButtons/>
        <button
          class="small"
          disabled={count == 0 and not entries.is_unreadable}
          on.click={ask_to_remove_all()}
        >
          "Remove all"
        </button>
      </div>
    </header>
    <StorageNotice/>
    <FileOutcome/>
    if count == 0 {
      <p class="muted">
        "You have none yet. Look up a home to enter a sale, a renovation or a correction, or to "
        "set a sale aside. Or open a CSV file whose header is {header.join(", ")}."
      </p>
    } else {
      <EntriesTable/>
    }
  </section>
}

// The search reads only these fields, so every word that a cell draws has to come from one.
data EntryRow {
  home_id: Size,
  kind: Kind,
  month: Month,
  address: Text,
  neighborhood: Text,
  entry: Text,
  price: Text,
  old_price: Text,
  warning: Text,
}

EntryRow is fields.Fields

fn EntryRow.spot(self) -> Spot { Spot { home_id: @home_id, kind: @kind, month: @month } }

fn row_of(entry: Entry) -> EntryRow {
  Spot { home_id, kind, month } = entry.spot
  EntryRow {
    home_id,
    kind,
    month,
    address: dashboard.homes[home_id].address,
    neighborhood: dashboard.homes[home_id].neighborhood.label,
    entry: "{kind.label} in {month_name(month)}",
    price: entry.price.map(price => dollars(price)) else "",
    old_price: if kind is :correction { "was {recorded_price(entry.spot)}" } else { "" },
    warning: if needs_checking(entry.spot, dashboard.homes) { "Check this price" } else { "" },
  }
}

const columns: List<data_table.Column> = [
  data_table.column("address", "Home", sortable: false, also_shows: ["neighborhood"]),
  data_table.column("entry", "Entry", sortable: false),
  data_table.column("price", "Price", sortable: false, also_shows: ["old_price", "warning"]),
  data_table.actions_column("Remove"),
]

view EntriesTable() {
  var query = Query { page_size: 10 }
  live rows = entries.ledger.entries().reversed().map(row_of)
  live table = data_table.table(
    @rows,
    row => "{row.home_id} {row.entry}",
    columns,
    @query,
    on.query: @query = value,
  )

  <div class="toolbar">
    <p>
      "The latest is first. They're kept in this browser, and a link to the page won't carry them."
    </p>
    <TableSearch table={@table} label="Search your entries"/>
  </div>
  <data_table.Table table={@table} label="Your entries" class="entry-rows">
    view cell(row, field) { <Cell row={row} field={field}/> }
  </data_table.Table>
  <data_table.Footer table={@table} label="Pages of entries"/>
}

view Cell(row: EntryRow, field: Str) {
  home = dashboard.homes[row.home_id]

  match field {
    "address" => {
      <button class="link" on.click={dashboard.open_home(row.home_id)}>{row.address}</button>
      " "
      <small class="swatch tone-{tone_of(:neighborhood(home.neighborhood))}">
        {row.neighborhood}
      </small>
    }
    "entry" => "{row.entry}"
    "price" => {
      // As bare text, this would leave the badge first in its cell, and the table pulls that left.
      <span class="price">{row.price}</span>
      if not row.old_price.is_empty() { " " <small>{row.old_price}</small> }
      if not row.warning.is_empty() { " " <CheckBadge/> }
    }
    else => <RemoveButton spot={row.spot()}/>
  }
}
