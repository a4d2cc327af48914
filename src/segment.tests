import ./merging
import ./model { Edit, Model, Topic }
import ./moves { Move }

fn whales(added: [Page]) -> Change { :add("whales", copy added) }
fn no_whales(removed: [Page]) -> Change { :remove("whales", copy removed) }
fn reflow(first: Page, last: Page) -> Change { :delete(PageRange { first, last }) }

fn shift(first: Page, last: Page, to: Page) -> Change {
  :move(Move { from: PageRange { first, last }, to })
}

// The pages that are left after the changes, which have to be the same in either order.
fn whales_after(before: [Page], changes: [Change]) -> List<Page> {
  older = Segment.of([whales(before)])
  newer = Segment.of(changes, older)
  expect Segment.of(changes.reversed(), older) == newer
  copy lookup([older, newer], "whales").pages
}

test "a deletion removes every heading's older locators in its range" {
  segments = [
    Segment.of([whales([39, 40, 58, 59]), :add("Ahab", [41])]),
    Segment.of([reflow(40, 58)]),
  ]
  expect lookup(segments, "whales").pages == [39, 59]
  expect lookup(segments, "Ahab").pages.is_empty()
}

test "replacements entered with a deletion or after it survive" {
  segments = [
    Segment.of([whales([41, 42, 43, 44])]),
    Segment.of([whales([41]), reflow(40, 58), whales([42])]),
    Segment.of([whales([43])]),
  ]
  expect lookup(segments, "whales").pages == [41, 42, 43]
}

test "a move takes the locators in its range, once, and leaves the others" {
  expect whales_after([9, 10, 12, 14, 15], [shift(10, 14, to: 12)]) == [9, 12, 14, 15, 16]
  expect whales_after([1, 2, 5], [shift(1, 2, to: 5), shift(5, 6, to: 1)]) == [1, 5, 6]
  expect whales_after([1, 2], [shift(1, 1, to: 2), shift(2, 2, to: 3)]) == [2, 3]
  expect whales_after([1, 2, 3], [shift(1, 1, to: 3), shift(2, 2, to: 3)]) == [3]
  expect whales_after([4, 5], [shift(1, 4, to: 1), shift(6, 9, to: 5)]) == [4, 5]
}

test "a deletion is in the old page numbers, and an addition is in the new" {
  expect whales_after([10, 11], [shift(10, 11, to: 20), reflow(11, 11)]) == [20]
  expect whales_after([10, 21], [shift(10, 11, to: 20), reflow(20, 21)]) == [20]
  expect whales_after([10], [shift(10, 11, to: 20), whales([11])]) == [11, 20]
}

test "a removal takes just the pages that it names, however often, and in any order" {
  expect whales_after([12, 41, 90], [no_whales([77, 41, 41])]) == [12, 90]
  expect whales_after([12, 41, 90], [no_whales([90]), no_whales([12, 90])]) == [41]
  expect whales_after([1, Int.max_value()], [no_whales([Int.max_value(), 1])]).is_empty()
}

test "a removal neither takes nor spares another heading's locators on its pages" {
  other = Change.remove(each("Whales", "whale", "whales, baleen"), [41, 42])
  expect whales_after([12, 41], [other]) == [12, 41]
  expect whales_after([12, 41], [other, no_whales([12])]) == [41]
  expect whales_after([12, 41], [other, reflow(40, 58)]) == [12]
  expect whales_after([12, 41], [other, shift(41, 41, to: 50)]) == [12, 50]
}

test "a removal is in the old page numbers, and spares what's added or moved there with it" {
  expect whales_after([10, 11], [shift(10, 11, to: 20), no_whales([11])]) == [20]
  expect whales_after([10, 21], [shift(10, 11, to: 20), no_whales([20, 21])]) == [20]
  expect whales_after([10, 11], [shift(10, 11, to: 10), no_whales([11])]) == [10]
  expect whales_after([10, 11], [no_whales([10, 11, 12]), whales([11, 12])]) == [11, 12]
}

test "lookups agree with the model" (batches: List<List<Edit>>) {
  var expected = Model.new(), segments = List<Segment>()
  for edits in batches {
    expected.apply(edits)
    segments.push(Segment.of(model.changes_of(edits), merging.merge(segments, has_older: false)))
  }

  for topic in Topic.all {
    expect lookup(segments, topic.heading).pages == expected.lookup(topic)
  }
}
