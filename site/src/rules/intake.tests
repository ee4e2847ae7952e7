import ./calendar { Month }
import ./samples { correction, home_with, ledger_of, renovation, sale }

const records: List<Home> = [home_with([(1, 282_000), (68, 416_000)], renovations: [34])]

fn lines_of(entries: [Entry]) -> List<Line> {
  List.filled_by(entries.size, i => Line { number: i + 2, reading: :entry(entries[i]) })
}

fn refused_numbers(ledger: Ledger, homes: [Home], entries: [Entry]) -> List<Size> {
  var tried = ledger
  _ = take_lines(edit tried, homes, lines_of(entries)) catch file {
    expect tried.entries() == ledger.entries()
    return file.lines.map(line => line.number)
  }

  []
}

test "a line is skipped if it repeats an entry, an earlier line or the records" {
  made: List<Entry> = [sale(5, 300_000), correction(68, 400_000)]
  var ledger = ledger_of(records, made)
  repeats: List<Entry> = [
    made[0],
    made[1],
    renovation(6),
    sale(1, 282_000),
    sale(68, 416_000),
    renovation(34),
  ]
  lines = lines_of([renovation(6)] + repeats + [sale(6, 310_000)])
  expect take_lines(edit ledger, records, lines) == Taken { added: 2, skipped: 6 }
  expect ledger.entries() == made + [renovation(6), sale(6, 310_000)]
}

test "a line that nearly repeats something is refused, and the whole file with it" {
  ledger = ledger_of(records, [sale(5, 300_000), correction(68, 400_000)])
  near = each(
    sale(5, 300_001),
    sale(6, 310_001),
    sale(1, 282_001),
    sale(68, 400_000),
    correction(68, 400_001),
    correction(1, 282_000),
    correction(6, 320_000),
  )
  expect refused_numbers(ledger, records, [sale(6, 310_000), near, renovation(7), near]) == [3]
}

test "a file can fill the ledger, and repeats don't count toward its limit" {
  street = List.filled_by(53, id => Home { ..home_with([]), id })
  all = List.filled_by(5002, i => renovation(Month(i % 96), home_id: i / 96))
  var ledger = ledger_of(street, all[..4998])
  expect refused_numbers(ledger, street, all[4997..]) == [5, 6]
  expect take_lines(edit ledger, street, lines_of(all[..5000] + all[..5000]))
    == Taken { added: 2, skipped: 9998 }
}
