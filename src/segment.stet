// What segments mean, apart from their files. A list of segments is always oldest first.
//
// A segment's deletions apply to the segments before it, and never to its own locators. So a
// segment's place in the list stands for its generation, and no locator has to carry one.
//
// A move is kept as a deletion of its range, and the locators that it found there, on their new
// pages. So lookups, merges and files know nothing of moves.
import ./batch { Change }
import ./moves { MoveSet }
import ./pages { Page, PageRange, PostingList, RangeSet }

pub data Segment { postings: Map<Text, PostingList> = Map(), deleted: RangeSet = RangeSet.of([]) }

pub spec fn Segment.holds(self, heading: Text, page: Page) -> Bool {
  @postings.get(heading) is some(list) and list.pages.has(page)
}

// Either segment would do for a lookup of this heading.
pub spec fn Segment.agrees_on(self, heading: Text, other: Segment) -> Bool {
  @deleted == other.deleted and @postings.get(heading) == other.postings.get(heading)
}

// The rule of the whole engine: a locator is live if some segment holds it, and no later one
// deletes its page.
pub spec fn is_live(segments: [Segment], heading: Text, page: Page) -> Bool {
  any at in 0..segments.size {
    segments[at].holds(heading, page)
      and every later in at + 1..segments.size { not segments[later].deleted.covers(page) }
  }
}

// The segment has the batch's locators and deletions, and no others.
pub spec fn Segment.is_of(self, changes: [Change]) -> Bool {
  (every heading: Text {
    every page: Page { @holds(heading, page) == batch.adds(changes, heading, page) }
  }) and every page: Page { @deleted.covers(page) == batch.deletes(changes, page) }
}

// Where the moves take these pages, leaving out those that are deleted or not moved.
fn landings(list: PostingList, moving: MoveSet, deleted: RangeSet) -> List<Page> {
  list.pages.filter_map(page => if deleted.has(page) { none } else { moving.landing(page) })
}

// `live` holds the index's locators from before the batch. Only moves need it.
pub fn Segment.of(changes: [Change], live: Segment = Segment {}) -> Segment {
  claim result.is_of(changes)

  var added = Map<Text, List<Page>>(), ranges = List<PageRange>()
  var moving = MoveSet.new(), vacated = List<PageRange>()
  for at, change in changes {
    invariant every heading: Text {
      every page: Page {
        (added.get(heading) is some(list) and list.has(page))
          == batch.adds(changes[..at], heading, page)
      }
    }

    invariant every page: Page {
      pages.any_covers(ranges, page) == batch.deletes(changes[..at], page)
    }

    match change {
      :add(heading, new_pages) => added.get_or_insert(heading, []).extend(new_pages)
      :delete(range) => ranges.push(range)
      :move(move) => {
        if not moving.add(move) { panic("a batch's moves share no page") }
        vacated.push(move.from)
      }
    }
  }

  deleted = RangeSet.of(ranges)
  for heading, list in live.postings {
    landed = landings(list, moving, deleted)
    if not landed.is_empty() { added.get_or_insert(heading, []).extend(landed) }
  }

  var postings = Map<Text, PostingList>()
  for heading, list in added {
    invariant every done: Text {
      every page: Page {
        (postings.get(done) is some(sorted) and sorted.pages.has(page))
          == (not _rest.has(done) and added.get(done) is some(given) and given.has(page))
      }
    }

    postings[heading] = PostingList.of(list)
  }

  Segment { postings, deleted: RangeSet.of(ranges + vacated) }
}

pub fn lookup(segments: [Segment], heading: Text) -> PostingList {
  claim every page: Page { result.pages.has(page) == is_live(segments, heading, page) }

  var found = PostingList.of([])
  for at, segment in segments {
    invariant every page: Page {
      found.pages.has(page) == is_live(segments[..at], heading, page)
    }

    found = found.without(segment.deleted)
    if segment.postings.get(heading) is some(list) { found = found.union(list) }
  }

  found
}

// What one more batch does to a lookup, in the indexer's terms.
pub proof fn a_batch_changes_only_what_it_names(
  before: [Segment],
  after: [Segment],
  changes: [Change],
  heading: Text,
  page: Page,
) {
  require after == before + [Segment.of(changes)]

  spec was_found = lookup(before, heading).pages.has(page)
  spec is_found = lookup(after, heading).pages.has(page)

  // A replacement survives the deletion that it was entered with, and all earlier ones.
  claim if batch.adds(changes, heading, page) { is_found }

  // No stale locator is left on a reflowed page.
  claim if batch.deletes(changes, page) and is_found { batch.adds(changes, heading, page) }

  // Nothing is lost from any other page, and nothing appears that wasn't entered.
  claim if was_found and not batch.deletes(changes, page) { is_found }
  claim if is_found { was_found or batch.adds(changes, heading, page) }
}
