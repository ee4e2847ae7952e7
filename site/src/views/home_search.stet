// Finds a home by its address.
import widgets/combobox
import ../dashboard
import ../rules/search { find_homes }

pub view HomeSearch() {
  var typed = ""
  live matches = find_homes(dashboard.homes, @typed)

  <label class="search">
    "Is this house worth more?"
    <combobox.Combobox
      placeholder="Try 20 Spindle Way"
      text={@typed}
      options={@matches}
      mode={:auto_highlight}
      no_options="No home has that address."
      on.input={@typed = value}
      on.pick={
        @typed = ""
        dashboard.open_home(value)
      }
    >
      view row(id) {
        {dashboard.homes[id].address}
        " "
        <small class="muted">{dashboard.homes[id].neighborhood.label}</small>
      }
    </combobox.Combobox>
  </label>
}
