import ./pairs { pairs_of }
import ./samples { correction, home_with, ledger_of, renovation, sale, set_aside }

const records: List<Home> = [
  home_with([(1, 282_000), (45, 415_000)], renovations: [34]),
  Home { ..home_with([(1, 100_000)]), id: 1 },
]

test "an entered sale takes its place among the recorded ones, and splits their pair" {
  homes = amend(records, ledger_of(records, [sale(17, 300_000)]))
  expect pairs_of(homes[0]).map(pair => (pair.bought.month, pair.sold.month, pair.is_renovated))
    == [(1, 17, false), (17, 45, true)]
  expect homes[1] == records[1]
}

test "a correction changes one price of one home, and a renovation joins the recorded one" {
  homes = amend(records, ledger_of(records, [correction(1, 290_000), renovation(95)]))
  expect homes == [home_with([(1, 290_000), (45, 415_000)], renovations: [34, 95]), records[1]]
}

test "a sale that's set aside leaves only its month, whether it's corrected before or after" {
  (aside, slip) = (set_aside(45), correction(45, 41_500))
  ledger = ledger_of(records, each([aside, slip], [slip, aside]))
  expect amend(records, ledger)
    == [home_with([(1, 282_000)], renovations: [34], aside: [45]), records[1]]
  expect set_aside_sales(records[0], ledger) == [Sale { month: 45, price: 41_500 }]
}

test "with no entries, the homes are the records" { expect amend(records, Ledger()) == records }
