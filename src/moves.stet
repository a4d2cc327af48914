// A move gives a range of pages new numbers.
import sorted { SortedMap }
import ./pages { Page, PageRange }

// The first page of `from` becomes `to`, and the rest keep their distance from it.
pub data Move { from: PageRange, to: Page } where from.last - from.first <= Int.max_value() - to

// Returns none if the last page would land beyond the largest.
pub fn Move.checked(from: PageRange, to: Page) -> Move? {
  if from.last - from.first <= Int.max_value() - to { Move { from, to } } else { none }
}

pub spec fn Move.takes(self, page: Int, landing: Int) -> Bool {
  @from.covers(page) and landing - @to == page - @from.first
}

// Moves whose ranges share no page, so that no locator has two places to go.
pub type MoveSet { by_last: SortedMap<Int, Move> }

pub fn MoveSet.new() -> MoveSet { MoveSet { by_last: SortedMap.new() } }

// Returns a move that has a page in this range.
fn MoveSet.find(self, range: PageRange) -> Move? {
  var later = @by_last.iter().at_least(range.first)
  move = (try later.next()).value
  if move.from.first <= range.last { move } else { none }
}

// Returns false, and adds nothing, if the move's range shares a page with another's.
pub fn MoveSet.add(edit self, move: Move) -> Bool {
  if @find(move.from) is not none { return false }
  _ = @by_last.put(move.from.last, move)
  true
}

// Returns none if no move covers the page.
pub fn MoveSet.landing(self, page: Page) -> Page? {
  move = try @find(PageRange { first: page, last: page })
  move.to + (page - move.from.first)
}
