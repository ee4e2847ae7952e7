pub view Method() {
  <footer class="panel method">
    <h2>"How the index is made"</h2>
    <ol>
      <li>
        <h3>"Pair the sales"</h3>
        "Each sale is paired with the same home's next sale, and no other. A pair that spans a "
        "recorded renovation is counted and then left out, even if the work was in the month of "
        "one of its sales. A sale that's set aside is in no pair, and no pair reaches across it."
      </li>
      <li>
        <h3>"Chain the quarters"</h3>
        "A pair links the quarters of its two sales. A quarter gets a value only if a chain of "
        "those links joins it to the starting quarter. Gaps are never filled in."
      </li>
      <li>
        <h3>"Fit the changes"</h3>
        "The index is the path that comes closest to every pair's change at once, by least squares "
        "on log prices. It's 100 at the start, and the median is scaled to match."
      </li>
    </ol>
  </footer>
}
