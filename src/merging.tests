import ./batch { Change }
import ./model { Edit, Model, Topic }
import ./pages { PageRange }

fn whales(page: Page) -> Segment { Segment.of([Change.add("whales", [page])]) }

fn reflow(first: Page, last: Page) -> Segment {
  Segment.of([Change.delete(PageRange { first, last })])
}

test "a merged deletion still hides older locators, and spares the replacements merged with it" {
  merged = merge([reflow(40, 58), whales(42)], has_older: true)
  expect segment.lookup([whales(41), merged], "whales").pages == [42]
}

test "merging from the oldest segment leaves no trace of what was deleted" {
  expect merge([whales(41), reflow(40, 58)], has_older: false) == Segment {}
}

test "a merge waits for eight segments, and leaves larger old ones alone" {
  expect due_from([]) is none
  expect due_from([1, 1, 1, 1, 1, 1, 1]) is none
  expect due_from([1, 1, 1, 1, 1, 1, 1, 1]) == 0
  expect due_from([8, 1, 1, 1, 1, 1, 1, 1]) is none
  expect due_from([900, 8, 1, 1, 1, 1, 1, 1, 1, 1]) == 1
}

test "ten thousand batches leave few segments, and each is copied only a few times" {
  var sizes = List<Int>(), copied = 0
  for _ in 0..10_000 {
    sizes.push(1)
    if due_from(sizes) is some(from) {
      merged = sizes.split_off(from).sum()
      sizes.push(merged)
      copied += merged
    }

    expect sizes.size <= 7 + 11  // 2^11 is the first power of two above 10,000 / 8.
  }

  expect copied <= 11 * 10_000
}

type Step = apply(List<Edit>) | merge_run(start: u8, length: u8)

test "lookups agree with the model, whichever runs are merged" (steps: List<Step>) {
  var expected = Model.new(), segments = List<Segment>()
  for step in steps {
    match step {
      :apply(edits) => {
        expected.apply(edits)
        segments.push(Segment.of(model.changes_of(edits), merge(segments, has_older: false)))
      }
      :merge_run(start, length) => {
        from = Int(start) % (segments.size + 1)
        to = min(from + length, segments.size)
        merged = merge(segments[from..to], has_older: from > 0)
        segments.remove_range(from, to)
        segments.insert(from, merged)
      }
    }

    for topic in Topic.all {
      expect segment.lookup(segments, topic.heading).pages == expected.lookup(topic)
    }
  }
}
