# Reviews

## 2027-01-09, at 446390d

I found one small bug. The pairs, the medians and the index were right wherever I looked.

### What I tried

All of it was in Chromium.

- A separate model of the medians, the counts and the index's range, against 140 random views and 16 homes' sheets, with 40 and with 5,000 entries of all four kinds. They all agreed.
- Files with odd prices, quotes, line endings, separators and encodings, a repeated header, and up to 400,000 lines. Each was read rightly or refused whole.
- Partial and odd addresses, a drag abandoned or let go off the chart, a phone's screen, and 750 random steps with extreme prices.
- Removing an entry by a double click, a double tap and a held Enter. Each removed just one.
- Two tabs, Back, a killed browser, storage that's full or cut short, and the previous version beside this one.

### Bugs

**1. The mix is said to have hardly changed when shares moved by exactly two points.**

- **Input.** With no entries, open `?homes=millside-medium&from=2025Q2&to=2025Q3`. Under "Which homes were selling", click "Property type".
- **The right answer** is "Detached went from 10% to 12% of sales, while Townhouse went from 70% to 68%." Detached homes go from 2 of 20 sales to 3 of 25, and townhouses from 14 of 20 to 17 of 25. README.md says that the mix has hardly changed "only if no group's share of the sales rose or fell by two points".
- **The page says** "These shares of the sales hardly changed.", above a table that shows 70% → 68% and 10% → 12%.

It's rare, and no figure is wrong.

### For the owner to decide

README.md names each of these gaps, or the rule behind it. They could still hurt someone.

1. **Entries that can't be read are replaced by the next one made.** Cut the saved text short, reload and enter a sale. The warning goes away, and the list has only that sale. The old text is still in the browser's storage, but the page has no way to get it back. A rollback does the same: the previous version can't read a list that has a set-aside, and an entry made there replaces the whole list.
2. **An entry made while another tab is reading a file is lost, with no warning.** The sheet says "Added the renovation in Jan 2021.", and then the entry vanishes. README.md gave the risk as a few milliseconds, but it lasts as long as the reading does. I lost one 50 ms into a file of 15,000 lines, and one 800 ms into a file of 400,000. A person would seldom be that quick.
3. **A tab can stay unable to save after there's room again.** Make an entry while storage is full, free the space, and make one in another tab. The first tab no longer follows the second or saves anything, and a reload loses all that it took since. It does warn, but doesn't suggest "Download".
4. **A slip in a home's only price is never marked.** Correct 12 Mill Lane's Dec 2026 sale from $291,000 to $29,100. Its sheet says "It has just sold, so that price is the best guide.", with no "Check this price", since there's no other sale to compare it with.
5. **The verdict blames different homes for a gap that a mistyped price made.** Correct 19 Weaver Row's Dec 2026 sale to $34,450, and click Millside. The index's change goes from +8.4% to −2.9% and the median's stays at +6.2%, yet the page says "Different homes pulled the median away from the index." It does add that a price needs checking.
6. **"Nothing sold" is said of a quarter whose only sale is set aside.** Set aside 135 Elm Avenue's sale in Sep 2026, and open `?homes=elm_park-small-condo&from=2025Q4&to=2026Q3`. The page says "Nothing sold in one of those two quarters."
7. **Setting aside a sale between two others costs both pairs, and makes no new one.** Dec 2025 at 19 Weaver Row is an example. This is the question at the top of README.md, and it's still open.

## 2027-01-09, a second look, at 0f480b8

I found two small bugs, both in the controls. Neither loses an entry or makes a figure wrong. The code hasn't changed since the review above, so its bug and its gaps stand.

### What I tried

I looked where that review didn't, mostly with the released site in Chromium.

- The keyboard on the three quarter selects and the address search, with arrows, typing and a quick Enter.
- Sorting by every column of the pairs and the mix, searching both long tables, and removing the only row of a last page.
- A double click or tap on "Add entry", an address, a sheet's "Close" and "Remove all", at several screen sizes. None added or removed anything extra, even with a button that removes under the second click.
- A reload just after a removal, storage that's blocked, and the site served from a subfolder.
- The line numbers of refusals, with blank lines, quoted line breaks and four kinds of line ending.
- 5,000 entries crowded on 53 homes, one of which sold every month. "Download" gave back the same lines while a search hid most of them, and each click that I timed took under 0.1 s.
- In the rules alone, every period and starting quarter for each of the 54 narrowest selections, which is 857,088 views. None panicked. In 12,247 mixes that changed, neither group that the sentence names would print the same share at both ends.

### Bugs

**1. Typing a year in "To" throws away the "From" that was just chosen.**

- **Input.** In the opening view, tab to "From" and type `2023`. The period is 2023 Q1 to 2026 Q4. Tab to "To" and, without opening its list, type `2025`.
- **The right answer** is 2023 Q1 to 2025 Q1: "The median rose 41.7%. The same homes rose 5.2%." Both ends were given, and they're in order. README.md says that these two selects are how the keyboard picks a period.
- **The page shows** 2019 Q1 to 2025 Q1: "The median rose 33.9%. The same homes rose 35.0%.", and calls the median a fair guide. "From" jumps to 2019 Q1 at the first key, and stays there. The page does name the period that it shows, but someone who's watching "To" gets the opposite verdict.

It happens whenever "To" begins at 2026 Q4, as it does on a first visit. "From" can move "To" as well: at `?from=2022Q1&to=2022Q2`, typing `2019` in "From" gives 2019 Q1 to 2022 Q3.

**2. "Search your entries" doesn't find an entry by the neighborhood that its row shows.**

- **Input.** Enter a sale for 8 Weaver Row in Mar 2021 for $268,000. Its row reads "8 Weaver Row Millside". Type `Millside` in "Search your entries".
- **The right answer** is that row. The word is in its "Home" column, and "Search these pairs", just above, does find a home by its neighborhood. When Millside's headline says "Includes 1 of your entries.", this is how an agent would look for it.
- **The page says** "No results". So it does for `8 Weaver Row, Millside`, and for the old price in a correction's row, such as `344,500` in "was $344,500".

### For the owner to decide

These follow the seven above. Neither breaks a written rule.

8. **The tables' searches don't take the short forms that the address search does.** With an entry for 5 Ridge Road, `5 Ridge Rd` gets "No results" in "Your entries", which could be taken to mean that there's none.
9. **An address with a no-break space in it isn't recognized.** Text that's pasted from a web page or an email can have one. With one after the 8 in "8 Weaver Row", the search says "No home has that address.", and a file is refused with "That isn't the whole address of any home." Nothing is lost, but the address looks right, so the reason is no help.
