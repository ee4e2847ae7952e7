// How the tables' searches treat a comma.

// A comma counts as a space, unless it's between the digits of a number.
pub fn without_commas(typed: Str) -> Text {
  parts = typed.split(',').list()
  var plain = Text(parts[0])
  for i in 1..parts.size {
    ends = (parts[i - 1].bytes.last(), parts[i].bytes.first())
    plain.add(if ends is (some('0'..='9'), some('0'..='9')) { "," } else { " " })
    plain.add(parts[i])
  }

  plain
}

test without_commas {
  ""                     => ""
  ","                    => " "
  "8 Weaver Row,268,000" => "8 Weaver Row 268,000"
  ",2021,,3,é,"          => " 2021  3 é "
}
