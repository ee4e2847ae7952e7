import site
import ./dashboard
import ./views/filters { Filters }
import ./views/mix_panel { MixPanel }
import ./views/overview { Overview }
import ./views/pairs_panel { PairsPanel }

const config = site.Config { base: "./" }

view Page() {
  <div class="page" on.keydown.escape={dashboard.cancel_brush()}>
    <header class="masthead">
      <hgroup>
        <h1>"Same Houses, " <em>"New Prices"</em></h1>
        <p>"Did prices move in Alder Bay, or did different homes sell? All sales are made up."</p>
      </hgroup>
    </header>
    <Filters/>
    <main>
      <Overview/>
      <MixPanel/>
      <PairsPanel/>
    </main>
  </div>
}
