import ./selection { Group }

test "a bookmark reads back as it was written" (clicks: List<Group>, span: Period, start: Quarter) {
  var chosen = Selection {}
  for group in clicks { chosen.toggle(group) }
  bookmark = Bookmark { selection: chosen, period: span, start }
  expect Bookmark.read(bookmark.write()) == bookmark
}

test "what can't be read is passed over" {
  parameters = Parameters {
    homes: "condo-castle-condo",
    from: "2020Q1",
    to: "2020Q1",
    start: "2031Q9",
  }

  expect Bookmark.read(parameters) == Bookmark {
    selection: Selection { groups: [:home_type(:condo)] },
    period: opening_period,
    start: 0,
  }
}
