// Page numbers, and the two kinds of page sets: a heading's pages, and the pages that were deleted.
import bytes { Bytes }

pub type Page = Int where it >= 1, "pages are numbered from 1"

// The pages from `first` to `last`, including both.
pub data PageRange { first: Page, last: Page } where first <= last

pub const every_page = PageRange { first: 1, last: Int.max_value() }

pub spec fn PageRange.covers(self, page: Int) -> Bool { @first <= page <= @last }

// A set of pages, kept as ranges so that its size doesn't depend on how wide they are.
pub type RangeSet { pub readonly ranges: List<PageRange> = [] }
  claim every i in 1..@ranges.size { @ranges[i - 1].last < @ranges[i].first }

pub RangeSet is Bytes

pub spec fn RangeSet.covers(self, page: Int) -> Bool { any_covers(@ranges, page) }

pub spec fn any_covers(ranges: [PageRange], page: Int) -> Bool {
  any range in ranges { range.covers(page) }
}

// Takes ranges in any order, and joins those that overlap or touch.
pub fn RangeSet.of(ranges: [PageRange]) -> RangeSet {
  claim every page: Page { result.covers(page) == any_covers(ranges, page) }

  ordered = ranges.sorted_by(range => range.first)
  var joined = List<PageRange>()
  for at, range in ordered {
    invariant every kept in joined {
      every next in at..ordered.size { kept.first <= ordered[next].first }
    }

    invariant every page: Page { any_covers(joined, page) == any_covers(ordered[..at], page) }

    if joined.last() is some(previous) and range.first - 1 <= previous.last {
      joined[joined.size - 1] = PageRange { ..previous, last: max(previous.last, range.last) }
    } else {
      joined.push(range)
    }
  }

  RangeSet { ranges: joined }
}

pub fn RangeSet.union(take self, other: RangeSet) -> RangeSet {
  claim every page: Page {
    result.covers(page) == ((old self).covers(page) or other.covers(page))
  }

  RangeSet.of(@ranges + other.ranges)
}

pub fn RangeSet.has(self, page: Page) -> Bool {
  claim result == @covers(page)

  at = @ranges.partition_point(range => range.last < page)
  at < @ranges.size and @ranges[at].first <= page
}

// A heading's pages, in rising order and with no repeats.
pub type PostingList { pub readonly pages: List<Page> = [] }
  claim every i in 1..@pages.size { @pages[i - 1] < @pages[i] }

pub PostingList is Bytes

pub fn PostingList.of(take pages: List<Page>) -> PostingList {
  claim every page: Page { result.pages.has(page) == (old pages).has(page) }

  pages.sort()
  pages.dedup()
  PostingList { pages }
}

pub fn PostingList.union(take self, other: PostingList) -> PostingList {
  claim every page: Page {
    result.pages.has(page) == ((old @pages).has(page) or other.pages.has(page))
  }

  PostingList.of(@pages + other.pages)
}

pub fn PostingList.without(self, deleted: RangeSet) -> PostingList {
  claim every page: Page {
    result.pages.has(page) == (@pages.has(page) and not deleted.covers(page))
  }

  PostingList.of(@pages.filter(page => not deleted.has(page)))
}

pub fn PostingList.within(self, range: PageRange) -> PostingList {
  claim every page: Page {
    result.pages.has(page) == (@pages.has(page) and range.covers(page))
  }

  PostingList.of(@pages.filter(page => range.first <= page <= range.last))
}

// A set of pages has only one posting list.
pub proof fn same_pages_same_list(a: PostingList, b: PostingList) {
  require every page: Page { a.pages.has(page) == b.pages.has(page) }
  claim a.pages == b.pages

  same_members_sorted(a.pages, b.pages, (x, y) => x < y)
}
