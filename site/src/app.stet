import site
import widgets/dialog
import ./dashboard
import ./entries
import ./views/entries_panel { EntriesPanel }
import ./views/filters { Filters }
import ./views/home_search { HomeSearch }
import ./views/home_sheet { HomeSheet }
import ./views/method { Method }
import ./views/mix_panel { MixPanel }
import ./views/overview { Overview }
import ./views/pairs_panel { PairsPanel }

const config = site.Config { base: "./" }

// Saved entries that can't be read are never replaced without a yes, since `change` refuses to.
claim never uses Storage.set except [entries.change, entries.remove_all]

claim before Storage.set {
  entries.refuse_if_unreadable() returned _ or dialog.confirm returned true
}

claim before entries.remove_all() { dialog.confirm returned true }

view Page() {
  <div class="page" on.keydown.escape={dashboard.cancel_drag()}>
    <header class="masthead">
      <hgroup>
        <h1>"Same Houses, " <em>"New Prices"</em></h1>
        <p>"Did prices move in Alder Bay, or did different homes sell? All sales are made up."</p>
      </hgroup>
      <HomeSearch/>
    </header>
    <Filters/>
    <main>
      <Overview/>
      <MixPanel/>
      <PairsPanel/>
      <EntriesPanel/>
      <Method/>
    </main>
    if dashboard.open_home_id is some(id) { <HomeSheet key={id} home={dashboard.homes[id]}/> }
    <dialog.ConfirmDialog/>
  </div>
}
