# Same Houses, New Prices

The median house price in Alder Bay jumped 17% in a year. Is any given house worth more? This page helps a real estate agent to answer that. It builds a price index from homes that sold twice, and draws it beside the median, so that you can see when the median moved only because different homes were selling. The town and its 9,122 sales are made up.

## Try it

The page is written in Stet and has no server. With Stet and Node 22.15 or later, run this in the project's folder, and open http://127.0.0.1:8080.

    stet run --watch

1. Pick a period. You can drag across the chart, but for now click "2022 Q1 to 2023 Q1" under it. The headline says "The median fell 28.6%. The same homes rose 0.6%." Its verdict is "The median moved because different homes were selling. On the whole, values hardly changed." Further down are the shift in the mix of homes, and the pairs of sales behind the index.
2. Type `20 Spindle Way` under "Is this house worth more?", and press Enter. The home's sheet says that it last sold for $416,000, and is worth $455k in 2026 Q4, with a 95% range of $420k to $493k.
3. Add what the town's records lack. You can make these entries one at a time on a sheet, or open a file of them. Close the sheet, save these lines as entries.csv, and click "Open a file" under "Your entries".

   ```csv
   address,entry,year,month,price
   20 Spindle Way,sale,2025,6,440000
   5 Ridge Road,renovation,2021,1,
   19 Weaver Row,correction,2026,12,354500
   12 Mill Lane,set aside,2026,12,
   ```

   The page says "Added 4 entries. Skipped 0." Look up 20 Spindle Way again, and it's now worth $478k.
4. Close the sheet, and click neighborhoods, sizes or property types to rebuild both lines for just those homes. The Wharf has no index until you move the starting quarter.

To send a view to a colleague, send the page's address, which keeps the selection, the period and the starting quarter. It doesn't carry your entries, so send those with "Download".

## What's proved

`stet prove` proves these for any sales, and not just this town's. They're about the rules' answers, and don't rule out a panic in place of one. A sale here means one that isn't set aside.

- A home is selected just when it matches one of the chosen neighborhoods, one of the sizes and one of the types, wherever any are chosen.
- A quarter's median is that of the selected homes' sales in its three months, each taken once. The median without renovated homes leaves out just the renovated sales.
- A home's pairs are exactly its consecutive sales with none set aside between them, and a pair is excluded just when it spans a renovation. The counts of used and of excluded pairs are exact, and the four counts add up to all the pairs.
- A quarter has an index value just when a chain reaches it, and a period has an estimate just when both ends have values. The regression is given each usable pair once, and no other.
- If a period has an estimate, each pair that the index uses is listed once, as inside or outside it, and otherwise none is. The other two lists have exactly the renovated and the unusable pairs that touch the period.
- The mix has each group that had a sale once, with its own sales. Each group's index keeps the same rules, and starts where the main one does.
- A verdict says that a figure is missing just when it is, and otherwise fits the thresholds below, as does its note on renovation. It never calls the median a fair guide when the index is sure of a direction that the median didn't take. That different homes were the cause of a gap is never checked.
- A home's worth goes by its last sale and its whole neighborhood's pairs. Whether it's called worth more or less, renovated, just sold or unchained follows the rules below, as does the note that a later sale is set aside.
- An entry is taken just when the records, the other entries and the limit of 5,000 allow it. A refusal changes nothing, and a removal leaves the other entries as they were.
- The homes have their records, the corrections and what was entered, and nothing else, and no month gets a second sale. The same entries give the same homes, whatever their order and whatever was removed on the way. So all of the above holds with entries.
- A sale that's set aside is in no pair, is never marked for checking, and stays on record at its recorded or corrected price. The homes that the figures come from are the same whatever that price is. An end of a period counts as having only such sales just when it has.
- A price is marked for checking just when the rule below says so, and the counts of entries and of prices to check are exact.
- A file is taken whole or not at all, and never changes an earlier entry. If it's taken, its counts of added and skipped lines add up.
- Saved entries are only written after a yes, or after the page has looked and found them readable. "Remove all" only follows a yes.
- Choosing one end of a period moves the other only as the rule below says, whichever quarters were passed on the way. Only the main button begins a drag, no other pointer can move or end it, and abandoning it leaves the period as it was.

The proofs about verdicts and worth take it that an estimate lies within its own range, and that a median never falls by 100%. Both are checked on every call.

## What's only tested

`stet test` checks the rest, and reads the page back in Chromium or a simulated browser.

- The index's numbers, its ranges, the pairs' weights, the mix's shares and typical prices, and a home's worth in dollars are compared with a slow, plain model, on random towns and with up to 5,000 entries. The index is also checked against cases worked by hand, and the town's true prices.
- Every sentence, drawing and control is only tested, and so is whether the page asks the rules the right questions. That includes which verdict is chosen when the figures bear out two, the suggested periods and starting quarter, and the page's address.
- The searches are only tested, as is reading a price or a file. So it isn't proved that a skipped line had nothing new in it, or that a download gives back the same entries.
- Keeping entries is tested through a reload, in two tabs, with storage that's full or damaged, and from an earlier version. That includes whether the page judges saved entries readable rightly.

## The rules

### Pairs and the index

- Only consecutive sales of the same home form a pair. Two sales in one quarter say nothing about a change between quarters, so such pairs are counted apart.
- A pair that spans a recorded renovation is excluded from the index, and counted. Records go by month, so a renovation in the month of a sale excludes the pairs on both sides of it.
- A quarter that no chain of pairs connects to the starting quarter gets no index value. A chain can run backward in time, but an excluded pair is never a link. The starting quarter is always 100, and is 2019 Q1 until you choose another.
- The index is the unweighted repeat-sales regression of Bailey, Muth and Nourse. Its 95% ranges assume that all pairs stray from it independently and by about as much.
- The median has the selected homes' sales, including renovated homes and those that sold once. So its gap from the index also has some renovation and some chance in it.

### A period and its verdict

- Choosing one end of a period leaves the other where it was put, unless the two would meet or cross. Then it pushes the other one quarter beyond it. Until a select is left, only the quarter that it's on counts, so an end that it pushed on the way comes back. A period that's chosen any other way starts afresh.
- A drag belongs to the mouse or finger that began it. Escape or the right button abandons it.
- A period compares its first quarter with its last. The index is *sure* of a direction if its whole range, as it's printed, is on that side of zero.
- The two changes agree if they're within 3% of each other, or the median's is inside the index's range. If the index is sure, the median's printed change has to go the same way too, and "held steady" doesn't. If they agree but the range is over 10% wide, the page says instead that the pairs are too few.
- Otherwise they diverge. Values are said to have moved only if the index is sure, and to have hardly changed only if it moved by under 2% with a range at most 10% wide. If the page says neither, it says that it can't tell which way they went.
- A sale is renovated if its home had a renovation in or before its month. If leaving those sales out brings the median's change at least 2 points nearer the index's, before rounding, a divergence's verdict goes on to quote that change. If an end of the period has only renovated sales, it names that end instead, or the later if both have. This note changes no other figure, nor which verdict is chosen.
- The mix is said to have hardly changed only if no group's share of the sales moved by 2 points or more, before rounding.
- Pairs from outside the period are listed, but are said to help only if their share of the weight prints as more than 0%.
- If none of the selected homes has sold, the mix and the pairs are left out.

### A home's worth

- A home is valued from its last sale, by its whole neighborhood's index, whatever is selected. That index starts in the quarter of that sale, wherever the chart starts.
- It's called worth more or less when its whole range says so, unless it sold in 2026 Q4, has no chain to that quarter, or was renovated in or after the month of its last sale.
- If it was renovated after its last sale, the sheet says that the figures leave the work out. If that was in the month of the sale, it says that they may or may not include it.

### Entries

- An entry is a sale, a renovation, a correction or a "Set aside". The last two apply only to a sale in the town's records. A correction gives it a different price, and a "Set aside" says that it wasn't at market, as with a sale between relatives. A sale can have both, in either order.
- Every figure is what it would be if the records had always had just the entries that are there now, in whatever order they were made or others were removed. An entry never moves the selection, the period or the starting quarter.
- You can't add a home, or use a month outside Jan 2019 to Dec 2026. Counting the records, a home can have only one of each kind in a month. There can be 5,000 entries in all. To change one, remove it and make it again.
- A sale or a correction has a price in whole dollars, from $10,000 to $10,000,000, and the other kinds have none. It may have a "$", commas in the right places, and ".00", but no other cents.
- A refusal says why, keeps what was typed, and changes nothing.
- A home's record and the lists of pairs mark what was "Entered", and what was "Corrected" with its old price. The headline counts the selected homes' entries, and a sheet counts its whole neighborhood's.
- An entered or corrected price is marked "Check this price" while it's over double, or under half, the home's sale just before or after it, which may be an entry too. It still counts.

### Sales that are set aside

- Such a sale stays on its home's record with its price, marked "Set aside", and its month can't get another sale. No pair reaches across it.
- Everywhere else it's passed over, so no figure depends on its price. The medians, the mix, the index, the drawings, the lists of pairs, the counts and the sentences about them, a home's worth and "Check this price" all go by the other sales.
- If an end of the period had sales and all are set aside, the verdict says that nothing sold "at market", and the mix that there were no "market sales". The page speaks in the same way of a selection, or a home, whose sales are all set aside.
- If a home's worth goes by an earlier sale than one that's set aside, the sheet says so, and calls that one its "last market sale".

### Keeping entries

- Entries are kept in the browser, and its other tabs follow. Those that an earlier version saved or downloaded still open, and give the same figures.
- If entries can't be saved, the sheet and the panel say so, and they still count until the page is reloaded.
- Saved entries are checked against the rules whenever they're read. While they can't be read, the sheet and the panel say so, and every change is refused, ahead of any other fault in it. If they become readable, they count again.
- Unreadable entries are never replaced without your yes to "Remove all", whose question then says that they'll be discarded. If they go bad or come back while it's asking, it asks again.

### Files

- A file is CSV in UTF-8, with the header and the four words for an entry that the example shows. Case, spaces round a field, empty fields at the end of a line, and lines that are blank or only commas don't matter.
- An address has to be whole and in order. It may have the search's punctuation and short forms, and be followed by whole words of its own neighborhood and the town.
- A line is skipped if it repeats an entry that's there, an earlier line (even a refused one), or a sale or renovation in the records. A correction to the recorded price is refused.
- A file is taken whole or not at all. If any line is refused, the page gives the first ten, with their numbers and reasons. It can't read past a quote that's never closed.
- A download, opened where there are no entries, gives just the same entries.

### Searching

- The address search lists up to eight homes in whose address each typed word begins a word. Commas and full stops count as spaces, and Rd, Ln, Ct, Yd and Wy stand for Road, Lane, Court, Yard and Way.
- After an address, or part of one, words may also begin those of its neighborhood or "Alder Bay", in any order. Only the homes whose addresses account for the most words are listed, so "5 Mill" is Mill Lane and not Millside. A full address always lists its home first, and finds nothing with another neighborhood after it.
- "Search your entries" finds a row by any words that it shows. In both tables' searches, a comma counts as a space unless it's between two digits.

### Drawings

- A drawing goes over to a log scale, and says so, if one thing in it is over ten times another. The main chart does that only while the selected homes have entries. A range that's over ten times beyond the lines may then go off the chart.
- An index or a percentage of 100,000 or more is written as a spreadsheet would write it, such as 3.3e15.
- Renovations that are close together on a home's chart share one label.

## Limits

- An entry can be lost if it's made while another tab is reading a file, or saving at that very moment.
- After a failed save, and then a save in another tab, the first tab can't save until it's reloaded. "Download" rescues its entries beforehand.
- A slip in a home's only price is never marked.
- A verdict can blame different homes for a gap that a mistyped price made.
- The tables' searches don't take short forms such as "Rd", and the pairs' doesn't find prices or months.
- An address with a no-break space inside it isn't recognized.
- Stet's pages are experimental, and this one has only been tried in Chromium.

## Working on the code

The code is in site/src. rules/ has the rules and their proofs, with no vars or views, and town/ makes up the sales. entries.stet keeps the entries, dashboard.stet has the rest of the state, and views/ draws it. `stet release` writes the site to site/dist.

Saved entries name a home by its id, so the town's homes have to keep their order. After changing the form that they're saved in, run `stet accept`, which records it in saved/.

A rule's tests are beside its code, or in a file that's named for the rule, such as unreadable.tests. The page tests work the controls with driving.tests, and read the page with reading.tests. Their figures come from the plain model in model/, which shares no arithmetic with the page. After a change to the town, get model/page.tests passing, and then print the new figures from model/figures.tests. It has a method for each part of the page, and names a view as the page's address does.

    stet eval -v site/src/model/figures.tests 'View("homes=heights").tally()'
    stet eval -v site/src/model/figures.tests 'Lookup("20 Spindle Way").worth()'

The page uses Stet's look, data tables, tabs, combobox, dialog, file button and icons. It leaves out four parts that might have fitted.

- The range slider announces a number where a quarter's name is needed, and lets its ends meet, so the keyboard uses two selects.
- Tooltips belong to an element, whereas the chart's readout follows the pointer.
- Toasts go away by themselves, whereas a refusal has to stay beside what was typed.
- The data tables' search box can't show a comma and search without it.
