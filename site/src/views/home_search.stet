// Finds a home by its address.
import widgets/combobox
import ../dashboard
import ../rules/homes { Home }

// Returns the ids of the first few homes in whose address each typed word begins a word.
fn find_homes(homes: [Home], typed: Str) -> List<Size> {
  wanted = typed.lower_ascii()
  var found = List<Size>()
  for home in homes {
    if found.size == 8 { break }
    address = " {home.address.lower_ascii()}"
    if wanted.words().list().all(word => address.contains(" {word}")) { found.push(home.id) }
  }

  found
}

pub view HomeSearch() {
  var typed = ""
  live matches = find_homes(dashboard.homes, @typed)

  <label class="search">
    "Is this house worth more?"
    <combobox.Combobox
      placeholder="Try 20 Spindle Way"
      text={@typed}
      options={@matches}
      mode={:auto_highlight}
      no_options="No home has that address."
      on.input={@typed = value}
      on.pick={
        @typed = ""
        dashboard.open_home(value)
      }
    >
      view row(id) {
        {dashboard.homes[id].address}
        " "
        <small class="muted">{dashboard.homes[id].neighborhood.label}</small>
      }
    </combobox.Combobox>
  </label>
}
