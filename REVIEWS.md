# Reviews

## 2027-01-09, at 446390d

I found one small bug. The pairs, the medians and the index were right wherever I looked.

### What I tried

All of it was in Chromium.

- A separate model of the medians, the counts and the index's range, against 140 random views and 16 homes' sheets, with 40 and with 5,000 entries of all four kinds. They all agreed.
- Files with odd prices, quotes, line endings, separators and encodings, a repeated header, and up to 400,000 lines. Each was read rightly or refused whole.
- Partial and odd addresses, a drag abandoned or let go off the chart, a phone's screen, and 750 random steps with extreme prices.
- Removing an entry by a double click, a double tap and a held Enter. Each removed just one.
- Two tabs, Back, a killed browser, storage that's full or cut short, and the previous version beside this one.

### Bugs

**1. The mix is said to have hardly changed when shares moved by exactly two points.**

- **Input.** With no entries, open `?homes=millside-medium&from=2025Q2&to=2025Q3`. Under "Which homes were selling", click "Property type".
- **The right answer** is "Detached went from 10% to 12% of sales, while Townhouse went from 70% to 68%." Detached homes go from 2 of 20 sales to 3 of 25, and townhouses from 14 of 20 to 17 of 25. README.md says that the mix has hardly changed "only if no group's share of the sales rose or fell by two points".
- **The page says** "These shares of the sales hardly changed.", above a table that shows 70% → 68% and 10% → 12%.

It's rare, and no figure is wrong.

### For the owner to decide

README.md names each of these gaps, or the rule behind it. They could still hurt someone.

1. **Entries that can't be read are replaced by the next one made.** Cut the saved text short, reload and enter a sale. The warning goes away, and the list has only that sale. The old text is still in the browser's storage, but the page has no way to get it back. A rollback does the same: the previous version can't read a list that has a set-aside, and an entry made there replaces the whole list.
2. **An entry made while another tab is reading a file is lost, with no warning.** The sheet says "Added the renovation in Jan 2021.", and then the entry vanishes. README.md gave the risk as a few milliseconds, but it lasts as long as the reading does. I lost one 50 ms into a file of 15,000 lines, and one 800 ms into a file of 400,000. A person would seldom be that quick.
3. **A tab can stay unable to save after there's room again.** Make an entry while storage is full, free the space, and make one in another tab. The first tab no longer follows the second or saves anything, and a reload loses all that it took since. It does warn, but doesn't suggest "Download".
4. **A slip in a home's only price is never marked.** Correct 12 Mill Lane's Dec 2026 sale from $291,000 to $29,100. Its sheet says "It has just sold, so that price is the best guide.", with no "Check this price", since there's no other sale to compare it with.
5. **The verdict blames different homes for a gap that a mistyped price made.** Correct 19 Weaver Row's Dec 2026 sale to $34,450, and click Millside. The index's change goes from +8.4% to −2.9% and the median's stays at +6.2%, yet the page says "Different homes pulled the median away from the index." It does add that a price needs checking.
6. **"Nothing sold" is said of a quarter whose only sale is set aside.** Set aside 135 Elm Avenue's sale in Sep 2026, and open `?homes=elm_park-small-condo&from=2025Q4&to=2026Q3`. The page says "Nothing sold in one of those two quarters."
7. **Setting aside a sale between two others costs both pairs, and makes no new one.** Dec 2025 at 19 Weaver Row is an example. This is the question at the top of README.md, and it's still open.
