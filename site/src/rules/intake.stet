// Adds a file's lines to the ledger, all of them or none.
import ./entry_file { Fault, Line }
import ./homes { Home }
import ./ledger { Entry, Ledger, Spot }

pub data Taken { added: Size, skipped: Size }

pub data RefusedLine { number: Size, fault: Fault }

pub data RefusedFile { lines: List<RefusedLine> }

pub fn take_lines(edit ledger: Ledger, records: [Home], lines: [Line]) -> Taken {
  require every line in lines {
    if line.reading is :entry(entry) { entry.spot.home_id < records.size }
  }

  claim if fails { identical(ledger, old ledger) }

  // If the file is taken, no line of it was unreadable or has been left out.
  claim if succeeds {
    every line in lines { is_in(line, ledger, records) }
  }

  claim if succeeds {
    ledger.size() == (old ledger).size() + result.added
      and result.added + result.skipped == lines.size
  }

  // A file never changes or drops an entry that was there, or gets one past the records' rules.
  claim keeps(old ledger, ledger)
  claim if (old ledger).fits(records) { ledger.fits(records) }

  var trial = ledger, seen = Set<Entry>(), refused = List<RefusedLine>(), skipped = 0
  for done, line in lines {
    invariant keeps(ledger, trial) and (not ledger.fits(records) or trial.fits(records))
    invariant trial.size() + skipped + refused.size == ledger.size() + done
    invariant if refused.is_empty() {
      (every earlier in lines[..done] { is_in(earlier, trial, records) })
        and every entry in seen { is_known(entry, trial, records) }
    }

    match line.reading {
      :unreadable(fault) => refused.push(RefusedLine { number: line.number, fault })
      :entry(entry) => {
        if seen.has(entry) or is_known(entry, trial, records) {
          skipped += 1
        } else {
          trial.add(records, entry) catch refusal {
            refused.push(RefusedLine { number: line.number, fault: :refused(refusal) })
          }
        }

        seen.add(entry)
      }
    }
  }

  if not refused.is_empty() { fail RefusedFile { lines: refused } }
  ledger = trial
  Taken { added: lines.size - skipped, skipped }
}

spec fn keeps(before: Ledger, after: Ledger) -> Bool {
  every spot: Spot {
    not before.has(spot) or (after.has(spot) and after.price_at(spot) == before.price_at(spot))
  }
}

// Whether the line is an entry that the ledger or the records have.
spec fn is_in(line: Line, ledger: Ledger, records: [Home]) -> Bool {
  line.reading is :entry(entry) and is_known(entry, ledger, records)
}

// Whether it only repeats an entry, or a sale or renovation in the records.
fn is_known(entry: Entry, ledger: Ledger, records: [Home]) -> Bool {
  spot = entry.spot
  if ledger.has(spot) and ledger.price_at(spot) == entry.price { return true }
  history = records[spot.home_id].history
  match spot.kind {
    :sale => history.sales.any(sale => sale.month == spot.month and entry.price == sale.price)
    :renovation => history.renovations.has(spot.month)
    :correction | :set_aside => false
  }
}
