import ./samples { correction, home_with, ledger_of, renovation, sale, set_aside }

const records: List<Home> = [
  Home { ..home_with([(1, 282_000)]), address: "5 Ridge Road", neighborhood: :heights },
  Home { ..home_with([]), id: 1, address: "8 Weaver Row" },
]

const heading = "address,entry,year,month,price"

fn readings(text: Str) -> List<(Size, Reading)> {
  read_lines(text, records).map(line => (line.number, line.reading))
}

fn reading_of(line: Str) -> Reading { read_lines("{heading}\n{line}", records)[0].reading }

test "entries are written in the order that they were made, and read back" {
  entries = [sale(95, 10_000_000, home_id: 1), renovation(0), correction(1, 10_000), set_aside(1)]
  text = write_file(ledger_of(records, entries), records)
  expect text.lines() == [
    heading,
    "8 Weaver Row,sale,2026,12,10000000",
    "5 Ridge Road,renovation,2019,1,",
    "5 Ridge Road,correction,2019,2,10000",
    "5 Ridge Road,set aside,2019,2,",
  ]
  expect readings(text).map(it => it.1) == entries.map(entry => Reading.entry(entry))
}

test "a file reads as spreadsheets save it, and its lines keep their numbers" {
  (mark, ending, last) = (each("", "\u{feff}"), each("\n", "\r\n"), each(false, true))
  lines: List<Text> = [
    `"Address", ENTRY ,Year,month,"price",`,
    "",
    ` "8 weaver row, Millside" , Sale ,2021,03," $268,000 ",`,
    ",,,,,",
    "  ",
    "\"5 Ridge Rd.{ending}The Heights\",RENOVATION,2024,4",
    "5 Ridge Road\u{a0},correction,2019,2,$290000",
  ]
  expect readings("{mark}{lines.join(ending)}{if last { ending } else { "" }}") == [
    (3, :entry(sale(26, 268_000, home_id: 1))),
    (6, :entry(renovation(63))),
    (8, :entry(correction(1, 290_000))),
  ]
}

test "the header has to come first" {
  text =
    each("", "\n\n", "8 Weaver Row,sale,2021,3,268000\n{heading}", "address,entry,month,year,price")
  expect readings(text) == [(1, :unreadable(:no_header))]
  expect readings("\n{heading}\n") == []
}

test "a line that isn't an entry says what's wrong with it" {
  for (line, fault) in [
    ("8 Weaver,sale,2021,3,268000", Fault.unknown_address),
    (",sale,2021,3,268000", :unknown_address),
    (`8 "Weaver" Row,sale,2021,3,268000`, :unknown_address),
    ("8 Weaver Row", :unknown_kind),
    ("8 Weaver Row,sold,2021,3,268000", :unknown_kind),
    ("8 Weaver Row,sale,2018,12,268000", :unknown_month),
    ("8 Weaver Row,sale,2027,1,268000", :unknown_month),
    ("8 Weaver Row,sale,2021,0,268000", :unknown_month),
    ("8 Weaver Row,sale,2021,13,268000", :unknown_month),
    ("8 Weaver Row,sale,9223372036854775807,3,268000", :unknown_month),
    ("8 Weaver Row,sale,2021,3,", :bad_price(:missing)),
    ("8 Weaver Row,correction,2021,3,9999", :bad_price(:out_of_range)),
    ("8 Weaver Row,sale,2021,3,26800,000", :extra_fields),
    ("8 Weaver Row,renovation,2021,3,0", :unwanted_price(:renovation)),
    ("5 Ridge Road,set aside,2019,2,282000", :unwanted_price(:set_aside)),
    ("5 Ridge Road,set_aside,2019,2,", :unknown_kind),
    (`8 Weaver Row,sale,2021,3,"268000`, :not_csv(:unclosed_quote)),
  ] {
    expect reading_of(line) == :unreadable(fault)
  }
}

test "a quote that's never closed is reported where it opens" {
  text = "{heading}\n8 Weaver,sale\n\"8 Weaver Row,sale,2021,3,268000\n\n5 Ridge Road,renovation,2024,4,\n"
  expect readings(text)
    == [(2, :unreadable(:unknown_address)), (3, :unreadable(:not_csv(:unclosed_quote)))]
}

test "any text can be read without a panic" (text: Text) {
  expect read_lines("{heading}\n{text}", records).all(line => line.number >= 2)
}
