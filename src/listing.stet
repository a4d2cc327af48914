// Puts an index's locators in the order that `list` shows them.
import ./pages { Page, PageRange }
import ./segment { Segment }

// The heading is any text, since an index may have some that a batch can't take.
pub data Row { heading: Text, pages: List<Page> }

// Returns a row for each heading that has locators on these pages.
pub fn rows(live: Segment, range: PageRange) -> List<Row> {
  var found = List<Row>()
  for heading, list in live.postings {
    shown = list.pages.filter(page => range.first <= page <= range.last)
    if not shown.is_empty() { found.push(Row { heading, pages: shown }) }
  }

  found.sort_by(row => (row.heading.lower_ascii(), row.heading[..]))
  found
}

pub fn Row.line(self) -> Text { "add {@heading}: {@pages.map(page => "{page}").join(" ")}" }
