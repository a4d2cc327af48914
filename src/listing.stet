// Puts an index's locators in the order that `list` shows them.
import ./pages { Page, PageRange, PostingList }
import ./segment { Segment }

// The heading is any text, since an index may have some that a batch can't take.
pub data Row { heading: Text, list: PostingList }

spec fn shows(listed: [Row], heading: Text, page: Page) -> Bool {
  any row in listed { row.heading == heading and row.list.pages.has(page) }
}

// A-Z count as a-z, and ties go by the bytes as they are.
spec fn comes_before(a: Text, b: Text) -> Bool {
  a.lower_ascii() < b.lower_ascii() or (a.lower_ascii() == b.lower_ascii() and a < b)
}

// Returns a row for each heading that has locators on these pages.
pub fn rows(live: Segment, range: PageRange) -> List<Row> {
  claim every heading: Text {
    every page: Page {
      shows(result, heading, page) == (live.holds(heading, page) and range.covers(page))
    }
  }

  claim every row in result { row.list.pages.size > 0 }
  claim every i in 1..result.size { comes_before(result[i - 1].heading, result[i].heading) }

  var found = List<Row>()
  for heading, list in live.postings {
    invariant every row in found { row.list.pages.size > 0 and not _rest.has(row.heading) }
    invariant every i in 0..found.size {
      every j in i + 1..found.size { found[i].heading != found[j].heading }
    }

    invariant every done: Text {
      every page: Page {
        shows(found, done, page)
          == (not _rest.has(done) and live.holds(done, page) and range.covers(page))
      }
    }

    shown = list.within(range)
    if not shown.pages.is_empty() { found.push(Row { heading, list: shown }) }
  }

  found.sort_by(row => (row.heading.lower_ascii(), row.heading[..]))
  found
}

pub fn Row.line(self) -> Text {
  "add {@heading}: {@list.pages.map(page => "{page}").join(" ")}"
}
