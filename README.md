# Same Houses, New Prices

The median house price in Alder Bay jumped 17% in a year. Is any given house worth more? This page builds a price index from homes that sold twice, and draws it beside the median, so that you can see when the median moved only because different homes were selling. The town and its 9,122 sales are made up.

- **Click** neighborhoods, sizes and property types to rebuild both lines.
- **Drag** across the chart, or pick a suggested period. The page says what moved, shows how the mix of homes shifted, and lists the pairs behind the estimate with the weight of each.
- **Type an address,** such as "5 Ridge Rd, The Heights", or click one in the list, to see that home's record and its likely worth today.
- **Enter what the records lack** on a home's sheet: a private sale, a renovation or a corrected price. "Your entries" lists them, downloads them as CSV and opens a colleague's file.
- **Set aside a sale that wasn't at market,** such as one between relatives. It stays on the home's record, and the figures are worked out without it.
- **Click The Wharf** to see a market that has no index until you move the starting quarter.

The page's address keeps the selection, the period and the starting quarter, so a view can be sent on. Your entries stay in your browser, so send those as a file.

It's written in Stet, whose pages are experimental, and has only been tried in Chromium. It has no server. Running it needs Node 22.15 or later.

    stet run --watch    # serves it at http://127.0.0.1:8080
    stet test
    stet prove
    stet release        # writes the site to site/dist

## The rules

1. Only consecutive sales of the same home form a pair.
2. A pair that spans a recorded renovation is excluded from the index, and counted.
3. A quarter that no chain of pairs connects to the starting quarter gets no index value.

Where the brief is silent, the page decides as follows.

- Records go by month. A renovation in the month of a sale excludes the pairs on both sides of that sale, since it could belong to either. If that was a home's last sale, the page says that its figures may or may not include the work.
- A chain can run backward in time, but an excluded pair is never a link. The starting quarter is always 100. It's 2019 Q1 until you choose another, and never moves by itself.
- Two sales in one quarter are a pair, but say nothing about a change between quarters. They're counted apart.
- The index is the unweighted repeat-sales regression of Bailey, Muth and Nourse. Its 95% ranges assume that all pairs stray from it independently and by about as much.
- The median has every sale of the selected homes that isn't set aside, including renovated ones and those that sold once. So its gap from the index also has some renovation and some chance in it.
- A period compares its first quarter with its last. The two changes agree if they're within 3% of each other, or the median's is inside the index's range. If that range is over 10% wide, the page says instead that the pairs are too few.
- But if the index's whole range, as it's printed, is on one side of zero, the two agree only if the median's printed change is on that side too. A median that held steady is on neither side. Such a period is a divergence like any other.
- In a divergence, values are said to have moved only if the whole range, as it's printed, is on one side of zero. They're said to have hardly changed only if the index moved by under 2% and its range is at most 10% wide. Whenever the page says neither, it says that it can't tell which way they went.
- A sale is renovated if its home has a renovation recorded in or before its month. If leaving those sales out brings the median's change at least 2 points nearer the index's, before rounding, a divergence's verdict goes on to say so, and quotes that change. If an end of the period has only renovated sales, it names that end instead, or the later one if both do. Renovation never changes which verdict is chosen, or the median that's drawn and quoted elsewhere.
- Pairs from outside the period are said to help only if their share of the weight would print as more than 0%. They're listed either way.
- The mix is said to have hardly changed only if no group's share of the sales rose or fell by two points or more, before rounding.
- If none of the selected homes has sold, the mix and the pairs are left out.
- A home is valued by its whole neighborhood's index, starting from its last sale that isn't set aside, whatever is selected and wherever the chart starts. That sale's quarter is the starting quarter of the home's index, so rule 3 holds even when the chart has no index for that neighborhood.
- The search lists up to eight homes in whose address each typed word begins a word. Commas and full stops count as spaces, and Rd, Ln, Ct, Yd and Wy stand for Road, Lane, Court, Yard and Way. After an address, or part of one, words may also begin those of its neighborhood or "Alder Bay", in any order. Only the homes whose addresses account for the most words are listed, so "5 Mill" is Mill Lane and not Millside. A home's full address always lists it first, and finds nothing with another neighborhood after it.
- Choosing one end of the period leaves the other where it was put, unless the two would meet or cross. Then it pushes the other one quarter beyond it. Until a select is left, only the quarter that it's on counts, so an end that it pushed on the way comes back. A period that's chosen any other way starts afresh.
- A drag belongs to the mouse or finger that began it. Escape or the right button abandons it.

### Your entries

On a home's sheet you can enter a sale, a renovation, a correction or a "Set aside". A correction is a different price for a sale in the town's records, and a "Set aside" says that one of those wasn't at market. **The homes and the calendar are fixed:** you can't add a home, or use a month before Jan 2019 or after Dec 2026.

These always hold.

- Every figure is what it would be if the records had always had the entries, in whatever order they were made. So the three rules above hold with them.
- Removing an entry leaves every figure as if it had never been made.
- No figure depends on the price of a sale that's set aside.
- A file is taken whole or not at all. A downloaded file, opened where there are no entries, gives just the same entries.
- Saved entries that can't be read are never replaced without your yes.
- Entries that an earlier version of the page saved or downloaded still open, and give the same figures.

And these are the rules for making them.

- A price is whole dollars, from $10,000 to $10,000,000, with or without "$" and commas. Commas have to be in the right places, since "43100,50" isn't $4,310,050. It may end in ".00", but other cents are refused.
- Counting the records, a home can't get a second sale, a second renovation or a second correction in one month. An entered sale can't be corrected. To change an entry, remove it and make it again. There can be 5,000 in all.
- A "Set aside" has a month and no price, and is `set aside` in a file. It's refused if the records have no sale then, or that sale is already set aside. An entered sale is removed instead. A sale can be both corrected and set aside, in either order, and its month still can't get another sale.
- A refusal says why, keeps what was typed, and changes nothing. An entry never moves the selection, the period or the starting quarter.
- A home's record and the lists of pairs mark what was entered "Entered", and a correction "Corrected" with the old price. The headline counts the entries of the selected homes, and a home's sheet those of its whole neighborhood.
- An entered or corrected price is marked "Check this price" while it's more than double, or less than half, the home's sale price just before or just after it. Those may be entries too. It still counts.
- A sale that's set aside stays on the home's record with its price, marked "Set aside". It's left out of the medians, the mix, the index, the drawings, the lists of pairs and the counts of sales and pairs, and the sentences about those don't count it as a sale. No pair reaches across it, since only consecutive sales form one. "Check this price" never marks it, and looks past it to the next sale that isn't set aside.
- If the selected homes have sales at either end of the period and all of that end's are set aside, the verdict says that nothing sold "at market", and the mix that there were no "market sales". If they have sales and every one is set aside, the page says "No home like that has sold at market".
- A home's worth, and whether it's been renovated since, go by its latest sale that isn't set aside. If a later one is, the sheet says so, and calls the one that it goes by the "last market sale". If all of them are, it says that there's no market sale to go on.
- "Search your entries" finds a row by any words that it shows. There and in the search of the pairs, a comma counts as a space unless it's between two digits.
- Entries are kept in the browser, and its other tabs follow. The page's address doesn't carry them. If they can't be saved, or what was saved can't be read, the sheet and the panel say so. Ones that can't be saved still count until the page is reloaded.
- While what's saved can't be read, every entry and every file is refused, before any other fault in it. If it becomes readable again, it counts again. "Remove all" lets you start again, and its question says that the unreadable entries will be discarded. If they go bad or come back while it's asking, it asks again.
- A drawing goes over to a log scale, and says so, if one thing in it is over ten times another. The main chart does that only while the selected homes have entries. A range that's over ten times beyond the lines may then go off the chart. An index or a percentage of 100,000 or more is written as a spreadsheet would write it, such as 3.3e15. Renovations that are close together on a home's chart share one label.
- A file is CSV in UTF-8, and begins with the header `address,entry,year,month,price`. Case, spaces round a field, blank lines and empty fields at the end of a line don't matter. A line of only commas is blank.
- An address in a file has to be whole and in order. It may have the search's punctuation and short forms, and be followed by whole words of its own neighborhood and the town.
- A line is skipped if it gives the same entry as one that's there or an earlier line, even a refused one, or the same sale or renovation as the records. A correction to the recorded price is refused, and not skipped. If any line is refused, the page gives the first ten, with their reasons and line numbers. It can't read past a quote that's never closed.

## What's proved

These hold for any sales, and not just this town's. They're about the answers that the rules give, and don't rule out a panic in place of an answer. That the page asks the rules the right questions, and shows their answers rightly, is only tested. Below, a sale means one that isn't set aside, unless it says otherwise.

- **The selection.** A home is admitted just when it matches one of the chosen neighborhoods, sizes and types, for each of those three that has any chosen.
- **The median.** A quarter's median is that of every sale that the selected homes had in its three months, each taken once. It's the middle price, or halfway between the middle two.
- **The pairs.** A home's pairs are exactly its consecutive sales that have no sale set aside between them. A pair is marked as renovated just when a renovation falls within it. The counts of renovated and of used pairs are exact, and the four counts add up to all the pairs.
- **The index.** A quarter has a value just when a chain of unrenovated pairs joins it to the starting quarter, and a change has an estimate just when both ends have values. The regression is given each pair of the selected homes that's unrenovated, chained and spans two quarters, once, and no other. The proof stops there, and what the regression makes of them is only tested.
- **The lists of pairs.** If a period has an estimate, each pair that the index uses is listed once, as inside the period or outside it. If it has none, those two lists are empty. The other two have exactly the renovated and the unusable pairs that touch the period.
- **The mix.** Each group that had a sale is there once, with just its own sales. Its index keeps the same rules, uses the pairs of just the selected homes in that group, and starts where the main index does.
- **A period's verdict** is made from that period's median and index. It says that one is missing just when it is, and otherwise follows the thresholds above. It never calls the median a fair guide when the index is sure of a direction that the median didn't take. One that says the median exaggerated, understated, hid or reversed a move has figures that show it. That different homes were the cause is never checked.
- **Renovation in a verdict.** The median without renovated homes has each unrenovated sale of the selected homes in its quarter, once, and no other. Its change is quoted just when the verdict is a divergence and it's 2 points nearer, allowing for a float's rounding. An end is said to have only renovated sales just when it has and the verdict is a divergence.
- **A home's worth** goes by its last sale, and by an index that starts there and has its whole neighborhood's pairs and no others. It's called worth more or less just when its whole range says so, unless it's been renovated since, sold in 2026 Q4 or has no chain to that quarter. The worth in dollars, and its range, are only tested.
- **A home's warnings.** It counts as renovated since its last sale just when work was recorded in or after that month. Its figures are said to leave the work out just when that was in a later month. It's said to have a later sale set aside just when it has.
- **An entry** is taken just when the town's records allow it, the home has no entry of that kind in that month, and there are fewer than 5,000. It goes at the end of the list, and a refusal changes nothing. Removing one leaves the others and their order as they were. "Remove all" only follows a yes.
- **Saved entries** are only written after a yes, or after the page has looked and found that it can read them. That it looks rightly, and what its question says, are only tested.
- **The homes with entries** have their recorded sales at the corrected prices, their recorded renovations, what was entered for them, and nothing else. Of a sale that's set aside, they have only the month. Each sale is there once, and no month gets a second. The same entries give the same homes, whatever their order and whatever was removed on the way. So all of the above holds with entries.
- **A sale that's set aside** is in no pair, no pair skips over it, and it's never marked for checking. The homes are the same whatever price the town recorded for it, and whatever it's corrected to. It's still kept for the home's record, at its recorded or corrected price. An end of a period counts as having only such sales just when the selected homes have one in that quarter, and no other sale.
- **An entered or corrected price needs checking** just when it's over double or under half the home's sale just before or after it. So a home's only sale is never marked. The counts of a selection's entries, and of its prices to check, are exact.
- **A file** is taken whole or not at all, and never changes an earlier entry. If it's taken, each line was added or was skipped as a repeat, and the two counts are right. Reading the lines, and deciding which are repeats and which are refused, are only tested. So it isn't proved that a skipped line had nothing new in it.
- **Choosing one end of the period** puts it on that quarter, and leaves the other where it was unless the two would meet or cross. A quarter that was only passed on the way makes no difference. That the page notices when a select is left is only tested.
- **A drag** can't be begun by any button but the main one, or be taken over, moved or finished by another pointer. An abandoned drag leaves the period as it was. Of the chart's own part in this, only passing on which button was pressed is proved.

The proofs about verdicts and a home's worth take it that an estimate lies within its own range, and that a median never falls by 100% or more. Both are checked on every call, and a figure that broke either would panic and not be shown.

## What's only tested

- The index's numbers: the fit, its ranges and the pairs' weights. They're checked against cases worked by hand, the least-squares conditions, the town's true prices, and a plain model on random towns.
- The mix's shares and typical prices, the suggested periods and starting quarter, the page's address, and which quarters a drag covers.
- The search. Every home's full address is tried, with and without its neighborhood and the town, and has to list that home first.
- The search of the entries. Each word that each kind of row shows has to find it.
- Reading a typed price, an address in a file, and CSV. That a downloaded file gives back the same entries, and which lines are skipped or refused, are checked on random ledgers, the second against a plain model.
- Keeping entries through a reload, in two tabs, and when storage is full or damaged. What was saved is checked against the rules each time that it's read. A browser has no lock on its storage, so a change can be lost if another tab is saving or reading a file at that moment.
- That entries which were saved or downloaded before there were set-asides give the same figures. That's tried on one of each, and `stet check` compares the saved form with its earlier one.
- The words for a period or a selection with no sales, or none at market, against the plain model.
- The sheet's words about a last market sale, and its record of the sales that are set aside.
- The page with 5,000 entries, with and without set-asides, against the plain model, and its drawings with the highest and lowest prices.
- That the claims' line between a move and none, 0.05%, is where the printed figures round to 0.0%.
- Which verdict is chosen if the figures bear out two, and the sentence for each verdict and outlook. A test reads the verdict's sentence against the printed figures for every period, in the whole town and in each group. Another does the same for the sentence about the mix, going by whole counts of sales, and a third compares the sentence about renovation with the plain model's.
- All that's drawn, the controls, and that the page otherwise passes the right things to the rules. The page tests read figures, lists and drawings back in Chromium or a simulated browser.

A page test can't hold the right button down. So the browser's menu is tested by sending its event during a drag.

Indexes, overflow and the limits on a quarter, a price and a period are checked at run time wherever they aren't proved.

### Working the tests' figures out again

site/src/model has a plain model, which takes the town's raw sales and shares no arithmetic with the page. It fits the index by another method. model/page.tests compares the page with it, in the views that the other page tests take their figures from. After a change to the town, get that passing, and then print the new figures. A view is named as in the page's address.

    stet eval -v site/src/model/figures.tests 'View("homes=heights").tally()'
    stet eval -v site/src/model/figures.tests 'View("from=2022Q1&to=2023Q1").mix_rows(2)'
    stet eval -v site/src/model/figures.tests 'View("").renovation(4, 27)'
    stet eval -v site/src/model/figures.tests 'Lookup("20 Spindle Way").worth()'

figures.tests has a method for each part of the page. A position on a chart follows from those figures and the chart's axis.

## The code

In site/src, rules/ has the rules, with no vars or views, and town/ makes up the sales. entries.stet keeps the entries, dashboard.stet has the rest of the state, and views/ draws it. saved/ records the form that entries are kept in, so run `stet accept` after changing that. They name a home by its id, so the town's homes have to keep their order. model/ is only for tests.

The page uses Stet's look, data tables, tabs, combobox, dialog, file button and icons. It leaves out four parts that might have fitted. The range slider announces a bare number where a quarter's name is needed, and lets its two ends meet, so the keyboard picks a period with two selects. Tooltips belong to an element, whereas the chart's readout follows the pointer from quarter to quarter. Toasts go away by themselves, whereas a refusal has to stay beside what was typed, or be read against a file line by line. The data tables' search box can't show a comma and search without it, so the page draws its own.
