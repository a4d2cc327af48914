// What segments mean, apart from their files. A list of segments is always oldest first.
//
// A segment's deletions apply to the segments before it, and never to its own locators. So a
// segment's place in the list stands for its generation, and no locator has to carry one.
//
// A move is kept as a deletion of its range, and the locators that it found there, on their new
// pages. A removal is kept as a deletion of its pages, and the other locators that it found there.
// So lookups, merges and files know nothing of either.
import ./batch { Change, Heading }
import ./moves { Move, MoveSet }
import ./pages { Page, PageRange, PostingList, RangeSet }

pub data Segment { postings: Map<Text, PostingList> = Map(), deleted: RangeSet = RangeSet.of([]) }

pub spec fn Segment.holds(self, heading: Text, page: Page) -> Bool {
  @postings.get(heading) is some(list) and list.pages.has(page)
}

// Either segment would do for a lookup of this heading.
pub spec fn Segment.agrees_on(self, heading: Text, other: Segment) -> Bool {
  @deleted == other.deleted and @postings.get(heading) == other.postings.get(heading)
}

// The rule of the whole engine: a locator is live if some segment holds it, and no later one
// deletes its page.
pub spec fn is_live(segments: [Segment], heading: Text, page: Page) -> Bool {
  any at in 0..segments.size {
    segments[at].holds(heading, page)
      and every later in at + 1..segments.size { not segments[later].deleted.covers(page) }
  }
}

// The segment holds the live locators of these segments, and no others.
pub spec fn Segment.holds_live(self, segments: [Segment]) -> Bool {
  every heading: Text {
    every page: Page { @holds(heading, page) == is_live(segments, heading, page) }
  }
}

// The locator is among the live ones that a batch was given, if it was given any.
spec fn was_live(live: Segment?, heading: Text, page: Page) -> Bool {
  live is some(found) and found.holds(heading, page)
}

// The batch moves one of these locators to the page `landing`, and doesn't delete or remove it.
pub spec fn arrives(changes: [Change], live: Segment?, heading: Text, landing: Page) -> Bool {
  any page: Page {
    was_live(live, heading, page)
      and not batch.deletes(changes, page)
      and not batch.removes(changes, heading, page)
      and batch.moves_to(changes, page, landing)
  }
}

// This locator shares its page with a removal, and the batch leaves it where it is.
pub spec fn stays(changes: [Change], live: Segment?, heading: Text, page: Page) -> Bool {
  was_live(live, heading, page)
    and batch.thins(changes, page)
    and not batch.removes(changes, heading, page)
    and not batch.deletes(changes, page)
    and not batch.moves_from(changes, page)
}

// The segment has the locators that the batch adds, moves or leaves beside a removal, and no
// others. It deletes just the pages that the batch deletes, moves from or removes from.
pub spec fn Segment.is_of(self, changes: [Change], live: Segment?) -> Bool {
  (every heading: Text {
    every page: Page {
      @holds(heading, page)
        == (batch.adds(changes, heading, page)
          or arrives(changes, live, heading, page)
          or stays(changes, live, heading, page))
    }
  })
    and every page: Page {
      @deleted.covers(page)
        == (batch.deletes(changes, page)
          or batch.moves_from(changes, page)
          or batch.thins(changes, page))
    }
}

// The pages that have to be saved again for one heading: where the moves take its locators, and the
// thinned pages where they stay. A locator that's deleted or removed gives neither.
fn carried_over(
  list: PostingList,
  removed: Set<Page>,
  moving: MoveSet,
  deleted: RangeSet,
  thinned: Set<Page>,
) -> List<Page> {
  claim every landing: Page {
    result.has(landing) == any page in list.pages {
      not deleted.covers(page)
        and not removed.has(page)
        and ((any move: Move { moving.has(move) and move.takes(page, landing) })
          or (landing == page
            and thinned.has(page)
            and every move: Move { not (moving.has(move) and move.from.covers(page)) }))
    }
  }

  list.pages.filter_map(page => {
    if deleted.has(page) or removed.has(page) { return none }
    if moving.landing(page) is some(landing) { return landing }
    if thinned.has(page) { page } else { none }
  })
}

// `live` holds the index's locators from before the batch. Only moves and removals need it.
pub fn Segment.of(changes: [Change], live: Segment? = none) -> Segment {
  claim result.is_of(changes, live)

  var added = Map<Text, List<Page>>(), ranges = List<PageRange>()
  var moving = MoveSet.new(), vacated = List<PageRange>()
  var removed = Map<Text, Set<Page>>(), thinned = Set<Page>()
  for at, change in changes {
    invariant every heading: Text {
      every page: Page {
        (added.get(heading) is some(list) and list.has(page))
          == batch.adds(changes[..at], heading, page)
      }
    }

    invariant every page: Page {
      pages.any_covers(ranges, page) == batch.deletes(changes[..at], page)
    }

    invariant every page: Page {
      pages.any_covers(vacated, page) == batch.moves_from(changes[..at], page)
    }

    invariant every move: Move { moving.has(move) == changes[..at].has(:move(move)) }
    invariant every page: Page { thinned.has(page) == batch.thins(changes[..at], page) }
    invariant every heading: Text {
      every page: Page {
        (removed.get(heading) is some(set) and set.has(page))
          == batch.removes(changes[..at], heading, page)
      }
    }

    match change {
      :add(heading, new_pages) => added.get_or_insert(heading, []).extend(new_pages)
      :remove(heading, old_pages) => {
        removed.get_or_insert(heading, Set()).extend(old_pages)
        thinned.extend(old_pages)
      }
      :delete(range) => ranges.push(range)
      :move(move) => {
        if not moving.add(move) { panic("a batch's moves share no page") }
        vacated.push(move.from)
      }
    }
  }

  deleted = RangeSet.of(ranges)
  if live is some(found) {
    for heading, list in found.postings {
      invariant every done: Text {
        every page: Page {
          (added.get(done) is some(given) and given.has(page))
            == (batch.adds(changes, done, page)
              or (not _rest.has(done)
                and (arrives(changes, live, done, page) or stays(changes, live, done, page))))
        }
      }

      carried = carried_over(list, removed.get(heading) else Set(), moving, deleted, thinned)
      if not carried.is_empty() { added.get_or_insert(heading, []).extend(carried) }
    }
  }

  var postings = Map<Text, PostingList>()
  for heading, list in added {
    invariant every done: Text {
      every page: Page {
        (postings.get(done) is some(sorted) and sorted.pages.has(page))
          == (not _rest.has(done) and added.get(done) is some(given) and given.has(page))
      }
    }

    postings[heading] = PostingList.of(list)
  }

  rewritten = thinned.map(page => PageRange { first: page, last: page })
  Segment { postings, deleted: RangeSet.of(ranges + vacated + rewritten) }
}

pub fn lookup(segments: [Segment], heading: Text) -> PostingList {
  claim every page: Page { result.pages.has(page) == is_live(segments, heading, page) }

  var found = PostingList.of([])
  for at, segment in segments {
    invariant every page: Page {
      found.pages.has(page) == is_live(segments[..at], heading, page)
    }

    found = found.without(segment.deleted)
    if segment.postings.get(heading) is some(list) { found = found.union(list) }
  }

  found
}

// What one more batch does to a lookup, in the indexer's terms.
pub proof fn a_batch_changes_only_what_it_names(
  before: [Segment],
  after: [Segment],
  changes: [Change],
  live: Segment?,
  heading: Text,
  page: Page,
) {
  require after == before + [Segment.of(changes, live)]
  require if batch.needs_live(changes) { live is some(found) and found.holds_live(before) }

  spec was_found = lookup(before, heading).pages.has(page)
  spec is_found = lookup(after, heading).pages.has(page)
  spec is_dropped = batch.deletes(changes, page) or batch.removes(changes, heading, page)
  spec is_cleared = is_dropped or batch.moves_from(changes, page)
  spec is_moved_here = any source in lookup(before, heading).pages {
    not batch.deletes(changes, source)
      and not batch.removes(changes, heading, source)
      and batch.moves_to(changes, source, page)
  }

  // A replacement survives the deletion or removal that it was entered with, and all earlier ones.
  claim if batch.adds(changes, heading, page) { is_found }

  // No deleted or removed locator is left, and no copy of one that was moved away.
  claim if is_cleared and is_found { batch.adds(changes, heading, page) or is_moved_here }

  // Nothing is lost from any other page, and nothing appears that wasn't entered or moved there.
  claim if was_found and not is_cleared { is_found }
  claim if is_found {
    was_found or batch.adds(changes, heading, page) or is_moved_here
  }

  // A move loses no locator, even on a page that the batch deletes, or takes others from.
  claim if was_found and not is_dropped {
    every change in changes {
      if change is :move(move) and move.from.covers(page) {
        lookup(after, heading).pages.has(move.to + (page - move.from.first))
      }
    }
  }
}

// Whatever else a batch does, one more removal in it can cost only the locators that it names.
pub proof fn a_removal_harms_no_other_locator(
  before: [Segment],
  with_removal: [Segment],
  without_removal: [Segment],
  others: [Change],
  live: Segment,
  named: Heading,
  removed: List<Page>,
  heading: Text,
  page: Page,
) {
  require live.holds_live(before)
  require with_removal == before + [Segment.of(others + [Change.remove(named, removed)], live)]
  require without_removal == before + [Segment.of(others, live)]

  spec is_found = lookup(with_removal, heading).pages.has(page)
  spec would_be_found = lookup(without_removal, heading).pages.has(page)

  claim if is_found { would_be_found }
  claim if would_be_found and not is_found {
    heading == named
      and any source in removed { source == page or batch.moves_to(others, source, page) }
  }
}
