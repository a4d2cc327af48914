import ./batch { Change }
import ./model { Edit, Model, Topic }
import ./pages { PageRange }

fn whales(page: Page) -> Segment { Segment.of([Change.add("whales", [page])]) }

fn reflow(first: Page, last: Page) -> Segment {
  Segment.of([Change.delete(PageRange { first, last })])
}

test "a merged deletion still hides older locators, and spares the replacements merged with it" {
  merged = merge([reflow(40, 58), whales(42)], has_older: true)
  expect segment.lookup([whales(41), merged], "whales").pages == [42]
}

test "merging from the oldest segment leaves no trace of what was deleted" {
  expect merge([whales(41), reflow(40, 58)], has_older: false) == Segment {}
}

type Step = apply(List<Edit>) | merge_run(start: u8, length: u8)

test "lookups agree with the model, whichever runs are merged" (steps: List<Step>) {
  var expected = Model.new(), segments = List<Segment>()
  for step in steps {
    match step {
      :apply(edits) => {
        expected.apply(edits)
        segments.push(Segment.of(model.changes_of(edits)))
      }
      :merge_run(start, length) => {
        from = Int(start) % (segments.size + 1)
        to = min(from + length, segments.size)
        merged = merge(segments[from..to], has_older: from > 0)
        segments.remove_range(from, to)
        segments.insert(from, merged)
      }
    }

    for topic in Topic.all {
      expect segment.lookup(segments, topic.heading).pages == expected.lookup(topic)
    }
  }
}
