import json
import ./samples { correction, home_with, ledger_of, renovation, sale, set_aside }

const records: List<Home> = [
  home_with([(1, 282_000), (68, 416_000)], renovations: [34]),
  Home { ..home_with([]), id: 1 },
]

test "a month on record can't get a second sale or renovation, but can get the other kind" {
  var ledger = Ledger()
  expect ledger.add(records, sale(68, 420_000)) fails :second(_)
  expect ledger.add(records, renovation(34)) fails :second(_)
  allowed = [renovation(68), sale(34, 300_000), sale(68, 420_000, home_id: 1)]
  for entry in allowed { ledger.add(records, entry) }
  expect ledger.entries() == allowed
}

test "a month can't get a second entry of one kind, until the first is removed" {
  firsts = [sale(5, 300_000), renovation(5), correction(68, 400_000)]
  second = each(sale(5, 310_000), renovation(5), correction(68, 410_000))
  var ledger = ledger_of(records, firsts)
  expect ledger.add(records, second) fails :second(_)
  expect ledger.entries() == firsts
  ledger.remove(second.spot)
  ledger.add(records, second)
  expect ledger.entries() == firsts.filter(first => first.spot != second.spot) + [second]
}

test "a correction is a different price for a sale in the records, and not for an entered one" {
  var ledger = ledger_of(records, [sale(5, 300_000)])
  expect ledger.add(records, correction(68, 416_000)) fails :same_price
  expect ledger.add(records, correction(67, 400_000)) fails :nothing_to_correct(67)
  expect ledger.add(records, correction(5, 310_000)) fails :nothing_to_correct(5)
}

test "a sale in the records can be set aside once, and its month still can't get another" {
  var ledger = ledger_of(records, [sale(5, 300_000), set_aside(68)])
  expect ledger.add(records, set_aside(68)) fails :second(_)
  expect ledger.add(records, sale(68, 420_000)) fails :second(_)
  expect ledger.add(records, set_aside(each(5, 34, 67))) fails :nothing_to_set_aside(_)
}

test "there can be 5,000 entries, and no more" {
  street = List.filled_by(53, id => Home { ..home_with([]), id })
  var ledger =
    ledger_of(street, List.filled_by(5000, i => renovation(Month(i % 96), home_id: i / 96)))
  expect ledger.add(street, sale(0, 10_000)) fails :too_many
  ledger.remove(renovation(0).spot)
  ledger.add(street, sale(0, 10_000))
  expect ledger.size() == 5000
}

test "a saved ledger keeps its order, and fits only records that allow it" {
  entries = [sale(9, 10_000_000, home_id: 1), renovation(5), correction(1, 10_000), set_aside(1)]
  ledger = json.decode<Ledger>(json.encode(ledger_of(records, entries)))
  expect ledger.entries() == entries and ledger.fits(records)
  expect not ledger.fits(records[..1]) and not ledger.fits([home_with([]), records[1]])
}
