// Adds a file's lines to the ledger, all of them or none.
import ./entry_file { Fault, Line }
import ./homes { Home }
import ./ledger { Entry, Ledger }

pub data Taken { added: Size, skipped: Size }

pub data RefusedLine { number: Size, fault: Fault }

pub data RefusedFile { lines: List<RefusedLine> }

pub fn take_lines(edit ledger: Ledger, records: [Home], lines: [Line]) -> Taken {
  claim if fails { identical(ledger, old ledger) }

  var trial = ledger, seen = Set<Entry>(), refused = List<RefusedLine>(), skipped = 0
  for line in lines {
    match line.reading {
      :unreadable(fault) => refused.push(RefusedLine { number: line.number, fault })
      :entry(entry) => {
        if seen.has(entry) or is_known(entry, trial, records) {
          skipped += 1
        } else {
          trial.add(records, entry) catch refusal {
            refused.push(RefusedLine { number: line.number, fault: :refused(refusal) })
          }
        }

        seen.add(entry)
      }
    }
  }

  if not refused.is_empty() { fail RefusedFile { lines: refused } }
  ledger = trial
  Taken { added: lines.size - skipped, skipped }
}

// Whether it only repeats an entry, or a sale or renovation in the records.
fn is_known(entry: Entry, ledger: Ledger, records: [Home]) -> Bool {
  spot = entry.spot
  if ledger.has(spot) { return ledger.price_at(spot) == entry.price }
  history = records[spot.home_id].history
  match spot.kind {
    :sale => history.sales.any(sale => sale.month == spot.month and entry.price == sale.price)
    :renovation => history.renovations.has(spot.month)
    :correction => false
  }
}
