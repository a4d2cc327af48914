import ./model { Edit, Model, Topic }

fn whales(added: [Page]) -> Change { :add("whales", copy added) }
fn reflow(first: Page, last: Page) -> Change { :delete(PageRange { first, last }) }

test "a deletion removes every heading's older locators in its range" {
  segments = [
    Segment.of([whales([39, 40, 58, 59]), :add("Ahab", [41])]),
    Segment.of([reflow(40, 58)]),
  ]
  expect lookup(segments, "whales").pages == [39, 59]
  expect lookup(segments, "Ahab").pages.is_empty()
}

test "replacements entered with a deletion or after it survive" {
  segments = [
    Segment.of([whales([41, 42, 43, 44])]),
    Segment.of([whales([41]), reflow(40, 58), whales([42])]),
    Segment.of([whales([43])]),
  ]
  expect lookup(segments, "whales").pages == [41, 42, 43]
}

test "lookups agree with the model" (batches: List<List<Edit>>) {
  var expected = Model.new()
  for edits in batches { expected.apply(edits) }
  segments = batches.map(edits => Segment.of(model.changes_of(edits)))
  for topic in Topic.all {
    expect lookup(segments, topic.heading).pages == expected.lookup(topic)
  }
}
