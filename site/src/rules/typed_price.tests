test "a price reads with or without its sign, its commas and .00" (price: EnteredPrice) {
  typed = "{each("", "$")}{each("{price}", Int(price).with_commas())}{each("", ".00")}"
  expect read_price(typed) == price and read_price(" {typed} ") == price
}

test "a price is from $10,000 to $10,000,000" {
  expect read_price("10000") == 10_000 and read_price("$10,000,000") == 10_000_000
  outside = each("0", "9,999", "268.00", "10,000,001", "4294977296", "99999999999999999999999")
  expect read_price(outside) fails :out_of_range
}

test "nothing but whole dollars is a price" {
  expect read_price(each("", "  ")) fails :missing
  typed = each(
    "431000.50",
    "431000.01",
    "431000.",
    "431000.0",
    "431000.000",
    "431000.00.00",
    "431000 .00",
    "431,00.00",
    "431.000,00",
    "$.00",
    "431.000",
    "431k",
    "4e5",
    "-431000",
    "+431000",
    "431 000",
    "$",
    "$$431000",
    "43100,50",
    "4310,000",
    "43,10,000",
    ",431000",
    "431,000,",
  )
  expect read_price(typed) fails :not_dollars
}
