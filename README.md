# Same Houses, New Prices

The median house price in Alder Bay jumped 17% in a year. Is any given house worth more? This page builds a price index from homes that sold twice, and draws it beside the median, so that you can see when the median moved only because different homes were selling. The town and its 9,122 sales are made up.

- **Click** neighborhoods, sizes and property types to rebuild both lines.
- **Drag** across the chart, or pick a suggested period. The page says what moved, shows how the mix of homes shifted, and lists the pairs behind the estimate with the weight of each.
- **Type an address,** or click one in the list, to see that home's record and its likely worth today.
- **Click The Wharf** to see a market that has no index until you move the starting quarter.

The page's address keeps the selection, the period and the starting quarter, so a view can be sent on.

It's written in Stet, whose pages are experimental, and has only been tried in Chromium. It has no server. Running it needs Node 22.15 or later.

    stet run --watch    # serves it at http://127.0.0.1:8080
    stet test
    stet prove
    stet release        # writes the site to site/dist

## The rules

1. Only consecutive sales of the same home form a pair.
2. A pair that spans a recorded renovation is excluded from the index, and counted.
3. A quarter that no chain of pairs connects to the starting quarter gets no index value.

Where the brief is silent, the page decides as follows.

- Records go by month. A renovation in the month of a sale excludes the pairs on both sides of that sale, since it could belong to either.
- A chain can run backward in time, but an excluded pair is never a link. The starting quarter is always 100. It's 2019 Q1 until you choose another, and never moves by itself.
- Two sales in one quarter are a pair, but say nothing about a change between quarters. They're counted apart.
- The index is the unweighted repeat-sales regression of Bailey, Muth and Nourse. Its 95% ranges assume that all pairs stray from it independently and by about as much.
- The median has every sale of the selected homes, including renovated ones and those that sold once. So its gap from the index also has some renovation and some chance in it.
- A period compares its first quarter with its last. The thresholds for its verdict are at the top of comparison.stet.
- A home is valued by its whole neighborhood's index, starting from its last sale, whatever is selected.

## What's proved

These hold for any sales, and not just this town's.

- A home's pairs are exactly its consecutive sales, and none skips a sale. A pair is marked as renovated just when a renovation falls within it.
- No renovated pair reaches the regression. The count of renovated pairs is exact, and the four counts of what became of the pairs add up to all of them.
- A quarter has an index value if, and only if, a chain of unrenovated pairs joins it to the starting quarter. A change between two quarters has an estimate just when both have values.
- The list of renovated pairs has exactly those that touch the period, and the other lists have none. If a period has no estimate, no pairs are listed as being behind one.
- No more than half of the prices that the median is given are below it, and no more than half are above it.
- A period gets no verdict about values without an estimate. A home is called worth more or less only if its index reaches the last quarter and it isn't marked as renovated since its last sale.
- An abandoned drag leaves the period as it was.

## What's only tested

- The index's numbers: the fit, its ranges and the pairs' weights. They're checked against cases worked by hand, the least-squares conditions on generated pairs, and the town's true prices.
- Which homes a selection admits, which prices go to each quarter's median, the mix, the choice of verdict, and a home's valuation, including whether it was renovated since.
- All that's drawn, and the controls. The page tests read figures, lists and drawings back, and compare them with answers that were worked out from the raw sales by a separate script, which isn't kept here.

## The code

In site/src, rules/ has the rules, with no vars or views, and town/ makes up the sales. dashboard.stet has the state, and views/ draws it.

The page uses Stet's look, data tables, tabs, combobox, dialog and icons. It leaves out two parts that might have fitted. The range slider announces a bare number where a quarter's name is needed, and lets its two ends meet, so the keyboard picks a period with two selects. Tooltips belong to an element, whereas the chart's readout follows the pointer from quarter to quarter.
