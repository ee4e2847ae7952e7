// Writes entries as CSV, and reads the lines of such a file.
import csv
import unicode
import ./calendar { month_of, quarter_of, year_of }
import ./homes { Home }
import ./ledger { Entry, Kind, Ledger, Refusal, Spot }
import ./search { Directory }
import ./typed_price { BadPrice, read_price }

pub const header: List<Text> = ["address", "entry", "year", "month", "price"]

// What's wrong with a line.
pub type Fault =
  | not_csv(csv.ErrorKind)
  | no_header
  | extra_fields
  | unknown_address
  | unknown_kind
  | unknown_month
  | unwanted_price(Kind)
  | bad_price(BadPrice)
  | refused(Refusal)

pub type Reading = entry(Entry) | unreadable(Fault)

// `number` counts from 1, and counts the header and blank lines too.
pub data Line { number: Size, reading: Reading }

fn word_for(kind: Kind) -> Text { kind.name.replace("_", " ") }

pub fn write_file(ledger: Ledger, records: [Home]) -> Text {
  var writer = csv.Writer.for_people(',')
  writer.write_row(header)
  for entry in ledger.entries() {
    Spot { home_id, kind, month } = entry.spot
    price = entry.price.map(price => Text("{price}")) else ""
    year = year_of(quarter_of(month))
    writer.write_row([
      records[home_id].address,
      word_for(kind),
      "{year}",
      "{month % 12 + 1}",
      price,
    ])
  }

  writer.take_text()
}

// Returns each line after the header that isn't blank. Without the header, no line can be read.
pub fn read_lines(text: Str, records: [Home]) -> List<Line> {
  // A stray quote stays in its field, so that it spoils only its own line.
  leniency = csv.Leniency { quotes: :allow_stray, trim_around_quotes: true }
  repaired = csv.repair(text, ',', leniency)
  directory = Directory(records)
  var reader = csv.reader(repaired, ','), lines = List<Line>(), has_header = false
  loop {
    has_row = reader.next() catch error {
      lines.push(Line { number: error.line, reading: :unreadable(:not_csv(error.kind)) })
      return lines
    }

    if not has_row { break }
    fields = fields_of(reader.row)
    if fields.is_empty() { continue }
    if has_header {
      reading = Reading.entry(read_entry(fields, directory)) catch fault { :unreadable(fault) }
      lines.push(Line { number: reader.line, reading })
    } else if fields == header {
      has_header = true
    } else {
      return [Line { number: reader.line, reading: :unreadable(:no_header) }]
    }
  }

  if has_header { lines } else { [Line { number: 1, reading: :unreadable(:no_header) }] }
}

// A spreadsheet fills out its rows with empty fields, even the blank ones, so those are dropped.
fn fields_of(row: [Text]) -> List<Text> {
  last = row.find_last_where(field => not unicode.trim(field).is_empty()) else return []
  row[..last + 1].map(field => unicode.trim(field).lower_ascii())
}

fn read_entry(fields: [Text], directory: Directory) -> Entry {
  if fields.size > header.size { fail Fault.extra_fields }
  padded = fields + List.filled(header.size - fields.size, Text(""))
  [address, name, year, number, price] = padded else panic("the header has five fields")
  home_id = directory.find(address) else fail Fault.unknown_address
  kind = Kind.all.first_where(it => word_for(it) == name) else fail Fault.unknown_kind
  (some(y), some(m)) =
    (year.parse_digits(10), number.parse_digits(10)) else fail Fault.unknown_month
  spot = Spot { home_id, kind, month: month_of(y, m) else fail Fault.unknown_month }
  if not kind.has_price {
    if not price.is_empty() { fail Fault.unwanted_price(kind) }
    return Entry { spot, price: none }
  }

  Entry { spot, price: read_price(price) catch problem { fail Fault.bad_price(problem) } }
}
