// Compares the rules for entries with the plain model, on a street where clashes are common.
import random { Rng }
import ../rules/amendment { amend }
import ../rules/calendar { Month }
import ../rules/checking { needs_checking }
import ../rules/entry_file { read_lines, write_file }
import ../rules/homes { History, Home, Price, Sale }
import ../rules/intake { Taken, take_lines }
import ../rules/ledger { EnteredPrice, Entry, Kind, Ledger, Spot }
import ../rules/samples { home_with, ledger_of }
import ./entering { Note, file_of, is_doubtful, is_taken, recorded_notes, with_notes }

const months: List<Month> = [0, 1, 2, 3, 50, 95]

// Some are exactly double or half of another, and some just beyond that.
const prices: List<EnteredPrice> = [10_000, 99_999, 100_000, 200_000, 200_001, 400_000, 10_000_000]

fn any_price(edit rng: Rng) -> EnteredPrice { prices[rng.below(prices.size)] }

fn any_street(edit rng: Rng) -> List<Home> {
  List.filled_by(3, id => {
    sold = months.filter(_ => rng.chance(0.4))
    sales = sold.map(month => (month, Price(any_price(edit rng))))
    renovations = months.filter(_ => rng.chance(0.2))
    Home { ..home_with(sales, renovations: renovations), id, address: "{id} Test Street" }
  })
}

fn any_entry(edit rng: Rng) -> Entry {
  kind = Kind.all[rng.below(4)]
  Entry {
    spot: Spot { home_id: rng.below(3), kind, month: months[rng.below(months.size)] },
    price: if kind is :renovation | :set_aside { none } else { any_price(edit rng) },
  }
}

fn note_of(entry: Entry) -> Note {
  Spot { home_id, kind, month } = entry.spot
  Note {
    address: "{home_id} Test Street",
    kind: kind.label.lower_ascii(),
    month,
    price: entry.price else 0,
  }
}

// The order of a home's renovations means nothing.
fn histories(homes: [Home]) -> List<History> {
  homes.map(
    home => History(
      home.history.sales,
      home.history.renovations.sorted(),
      set_aside: home.history.set_aside,
    )
  )
}

test "entries are taken, counted, doubted and removed as the model's are, in any order" (
  seed: u32,
) {
  var rng = random.new(seed), ledger = Ledger(), notes = List<Note>()
  records = any_street(edit rng)
  for _ in 0..40 {
    if not notes.is_empty() and rng.chance(0.2) {
      at = rng.below(notes.size)
      ledger.remove(ledger.entries()[at].spot)
      _ = notes.remove(at)
    } else {
      entry = any_entry(edit rng)
      if is_taken(note_of(entry), records, notes) {
        ledger.add(records, entry)
        notes.push(note_of(entry))
      } else {
        expect ledger.add(records, entry) fails _
      }
    }

    expect ledger.entries().map(note_of) == notes
    (homes, model) = (amend(records, ledger), with_notes(records, notes))
    expect histories(homes) == histories(model)
    expect ledger.entries().map(entry => needs_checking(entry.spot, homes))
      == notes.map(note => is_doubtful(note, model))
  }

  var shuffled = ledger.entries()
  rng.shuffle(edit shuffled)
  expect amend(records, ledger_of(records, shuffled)) == amend(records, ledger)
}

fn any_ledger(edit rng: Rng, records: [Home], tries: Int) -> Ledger {
  var ledger = Ledger()
  for _ in 0..tries {
    entry = any_entry(edit rng)
    if is_taken(note_of(entry), records, ledger.entries().map(note_of)) {
      ledger.add(records, entry)
    }
  }

  ledger
}

test "a file's lines are taken, skipped or refused as the model's are" (seed: u32) {
  var rng = random.new(seed)
  records = any_street(edit rng)
  before = any_ledger(edit rng, records, rng.below(12))
  var lines = List.filled_by(rng.below(5), _ => note_of(any_entry(edit rng)))
  for note in lines + before.entries().map(note_of) + recorded_notes(records) {
    if rng.chance(0.2) { lines.insert(rng.below(lines.size + 1), note) }
  }

  var notes = before.entries().map(note_of), refused = List<Int>(), skipped = 0
  for i, note in lines {
    if (notes + lines[..i] + recorded_notes(records)).has(note) {
      skipped += 1
    } else if is_taken(note, records, notes) {
      notes.push(note)
    } else {
      refused.push(i + 2)
    }
  }

  var ledger = copy before
  taken = take_lines(edit ledger, records, read_lines(file_of(lines), records)) catch file {
    expect file.lines.map(line => Int(line.number)) == refused
      and ledger.entries() == before.entries()
    return
  }

  expect refused == [] and ledger.entries().map(note_of) == notes
  expect taken == Taken { added: notes.size - before.size(), skipped }
}

test "a downloaded file, opened where there are no entries, gives just the same ones" (seed: u32) {
  var rng = random.new(seed), opened = Ledger()
  records = any_street(edit rng)
  ledger = any_ledger(edit rng, records, rng.below(60))
  taken = take_lines(edit opened, records, read_lines(write_file(ledger, records), records))
  expect opened.entries() == ledger.entries()
    and taken == Taken { added: ledger.size(), skipped: 0 }
}
