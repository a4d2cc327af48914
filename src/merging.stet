// Merges neighboring segments into one that stands in their place.
import ./pages { Page, RangeSet }
import ./segment { Segment, is_live }

const shortest_run = 8

spec fn is_outgrown(sizes: [Int], at: Int) -> Bool {
  0 <= at < sizes.size and sizes[at] <= sizes[at + 1..].sum()
}

// Given the segments' file sizes, returns the position from which the newest are due to be merged.
// A segment is rewritten only once the newer ones together are as large. So the number of segments
// grows with the logarithm of the index's size, and so does the number of times that each is
// copied.
pub fn due_from(sizes: [Int]) -> Size? {
  claim if result is some(from) { sizes.size - from >= 8 }
  claim if result is some(from) { is_outgrown(sizes, from) }
  claim every at in 0..(result else sizes.size - 8 + 1) { not is_outgrown(sizes, at) }

  for from in 0..=sizes.size - shortest_run {
    if sizes[from] <= sizes[from + 1..].sum() { return from }
  }

  none
}

// Folds in the segment just before this one, less what this one deletes.
fn absorb(edit merged: Segment, older: Segment) {
  claim every heading: Text {
    every page: Page {
      merged.holds(heading, page)
        == ((old merged).holds(heading, page)
          or (older.holds(heading, page) and not (old merged).deleted.covers(page)))
    }
  }

  claim every page: Page {
    merged.deleted.covers(page) == ((old merged).deleted.covers(page) or older.deleted.covers(page))
  }

  for heading, list in older.postings {
    invariant every done: Text {
      every page: Page {
        merged.holds(done, page)
          == ((old merged).holds(done, page)
            or (not _rest.has(done)
              and older.holds(done, page)
              and not merged.deleted.covers(page)))
      }
    }

    var kept = list.without(merged.deleted)
    if merged.postings.get(heading) is some(newer) { kept = kept.union(newer) }
    if not kept.pages.is_empty() { merged.postings[heading] = kept }
  }

  merged.deleted = merged.deleted.union(older.deleted)
}

spec fn any_deletes(run: [Segment], page: Page) -> Bool {
  any part in run { part.deleted.covers(page) }
}

// The run's deletions have to stay in force against any segments before it. They can be dropped
// only if there are none.
pub spec fn is_merge_of(merged: Segment, run: [Segment], has_older: Bool) -> Bool {
  (every heading: Text {
    every page: Page { merged.holds(heading, page) == is_live(run, heading, page) }
  })
    and every page: Page {
      merged.deleted.covers(page) == (has_older and any_deletes(run, page))
    }
}

pub fn merge(run: [Segment], has_older: Bool) -> Segment {
  claim is_merge_of(result, run, has_older)

  var merged = Segment {}
  for at, older in reverse run {
    invariant every heading: Text {
      every page: Page {
        merged.holds(heading, page) == is_live(run[at..], heading, page)
      }
    }

    invariant every page: Page { merged.deleted.covers(page) == any_deletes(run[at..], page) }

    absorb(edit merged, older)
  }

  if not has_older { merged.deleted = RangeSet.of([]) }
  merged
}

// Wherever the run is, and whatever comes after it, no locator is lost or revived.
pub proof fn merging_changes_no_lookup(
  older: [Segment],
  run: [Segment],
  newer: [Segment],
  before: [Segment],
  after: [Segment],
  heading: Text,
) {
  require before == older + run + newer
  require after == older + [merge(run, has_older: older.size > 0)] + newer

  claim segment.lookup(after, heading).pages == segment.lookup(before, heading).pages

  prove every page: Page {
    is_live(after, heading, page) == is_live(before, heading, page)
  }

  pages.same_pages_same_list(segment.lookup(after, heading), segment.lookup(before, heading))
}

// No locator is lost or revived if `merged` replaces the segments from position `from` on.
pub spec fn can_replace(merged: Segment, segments: [Segment], from: Int) -> Bool {
  opaque
  0 <= from <= segments.size and every heading: Text {
    every page: Page {
      is_live(segments[..from] + [merged], heading, page) == is_live(segments, heading, page)
    }
  }
}

// The store reads only the run, so this has to hold whatever the older segments are.
pub proof fn a_merge_can_replace_its_run(
  merged: Segment,
  run: [Segment],
  segments: [Segment],
  from: Size,
) {
  require segments.size == from + run.size, is_merge_of(merged, run, has_older: from > 0)
  require every i in 0..run.size { run[i] == segments[from + i] }
  claim can_replace(merged, segments, from)
}
