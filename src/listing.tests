import ./batch { Change }

fn lines_of(changes: [Change], range: PageRange = pages.every_page) -> List<Text> {
  rows(Segment.of(changes), range).map(row => row.line())
}

test "a range includes both of its ends, and leaves out a heading that has nothing there" {
  changes = [Change.add("whales", [59, 58, 40, 39]), Change.add("krill", [39, 59])]
  expect lines_of(changes, PageRange { first: 40, last: 58 }) == ["add whales: 40 58"]
  expect lines_of(changes) == ["add krill: 39 59", "add whales: 39 40 58 59"]
}

// `[` and `_` lie between the two alphabets, and only A to Z have a case.
test "headings go by their bytes with A-Z read as a-z, and then as they are" {
  ordered: List<Text> = [
    "10",
    "9",
    "[sic]",
    "_",
    "a",
    "a b",
    "a, b",
    "AB",
    "Ab",
    "aB",
    "ab",
    "Whales",
    "whales",
    "Whales, baleen",
    "Zooplankton",
    "~",
    "Éz",
    "éa",
    "\u{ff5e}",
    "\u{1f40b}",
  ]

  entered = each(ordered, ordered.reversed(), ordered.sorted())
  expect lines_of(entered.map(heading => Change.add(heading, [1])))
    == ordered.map(heading => "add {heading}: 1")
}
