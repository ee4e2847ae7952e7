// A table's search box. Unlike the table's own, it keeps commas on show and searches without them.
import fields
import extra/data_table
import ../rules/commas { without_commas }

pub view TableSearch<T: fields.Fields + Owned + Copy>(table: data_table.table<T>, label: Str) {
  var typed = ""

  // The table's "Clear filters" changes this too.
  search = table.shown_query.search

  // That button gives the focus to the field with this id.
  <input
    type="search"
    id="table-search-{table.id}"
    aria-label={label}
    placeholder={label}
    value={if without_commas(@typed) == search { @typed } else { search }}
    on.input={
      @typed = value
      table.show(table.shown_query.with_search(without_commas(value)))
    }
  />
}
