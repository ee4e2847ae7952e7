import site
import ./dashboard
import ./views/chart { Chart }

const config = site.Config { base: "./" }

view Page() {
  <div class="page">
    <header class="masthead">
      <hgroup>
        <h1>"Same Houses, " <em>"New Prices"</em></h1>
        <p>"Did prices move in Alder Bay, or did different homes sell? All sales are made up."</p>
      </hgroup>
    </header>
    <main>
      <section class="panel">
        if dashboard.market.base_price() is some(price) { <Chart base_price={F64(price)}/> }
      </section>
    </main>
  </div>
}
