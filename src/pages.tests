fn span(first: Page, last: Page) -> PageRange { PageRange { first, last } }

test "ranges that overlap, nest or touch are joined" {
  deleted = RangeSet.of([span(20, 30), span(1, 4), span(22, 23), span(5, 6), span(8, 8)])
  expect deleted.ranges == [span(1, 6), span(8, 8), span(20, 30)]
}

test "a range includes both of its ends" {
  deleted = RangeSet.of([span(40, 58)])
  expect deleted.has(40) and deleted.has(58)
  expect not deleted.has(39) and not deleted.has(59)
}

test "a range can end at the greatest page" {
  greatest = Int.max_value()
  deleted = RangeSet.of([span(7, greatest)]).union(RangeSet.of([span(greatest, greatest)]))
  expect deleted.ranges == [span(7, greatest)]
}

test "a posting list is in order, with no repeats" {
  list = PostingList.of([100, 9, 41, 9]).union(PostingList.of([41, 10]))
  expect list.pages == [9, 10, 41, 100]
  expect list.without(RangeSet.of([span(10, 41)])).pages == [9, 100]
}
