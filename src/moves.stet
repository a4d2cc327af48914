// A move gives a range of pages new numbers.
import sorted { SortedMap }
import ./pages { Page, PageRange }

// The first page of `from` becomes `to`, and the rest keep their distance from it.
pub data Move { from: PageRange, to: Page } where from.last - from.first <= Int.max_value() - to

// Returns none if the last page would land beyond the largest.
pub fn Move.checked(from: PageRange, to: Page) -> Move? {
  claim (result is none) == (to + (from.last - from.first) > Int.max_value())
  claim if result is some(move) { move.from == from and move.to == to }

  if from.last - from.first <= Int.max_value() - to { Move { from, to } } else { none }
}

pub spec fn Move.takes(self, page: Int, landing: Int) -> Bool {
  @from.covers(page) and landing - @to == page - @from.first
}

pub spec fn Move.meets(self, range: PageRange) -> Bool {
  @from.first <= range.last and range.first <= @from.last
}

// Moves whose ranges share no page, so that no locator has two places to go.
pub type MoveSet { by_last: SortedMap<Int, Move> }
  claim @by_last.is_valid()
  claim every entry in @by_last.entries() { entry.key == entry.value.from.last }
  claim every a in @by_last.entries() {
    every b in @by_last.entries() { a == b or not a.value.meets(b.value.from) }
  }

pub spec fn MoveSet.has(self, move: Move) -> Bool { @by_last.get(move.from.last) == move }

pub fn MoveSet.new() -> MoveSet {
  claim every move: Move { not result.has(move) }

  MoveSet { by_last: SortedMap.new() }
}

// Returns a move that has a page in this range.
fn MoveSet.find(self, range: PageRange) -> Move? {
  claim if result is some(found) { @has(found) and found.meets(range) }
  claim if result is none {
    every other: Move { not (@has(other) and other.meets(range)) }
  }

  var later = @by_last.iter().at_least(range.first)
  move = (try later.next()).value
  if move.from.first <= range.last { move } else { none }
}

// Returns false, and adds nothing, if the move's range shares a page with another's.
pub fn MoveSet.add(edit self, move: Move) -> Bool {
  claim result == every other: Move { not ((old self).has(other) and other.meets(move.from)) }
  claim every other: Move {
    @has(other) == ((old self).has(other) or (result and other == move))
  }

  if @find(move.from) is not none { return false }
  _ = @by_last.put(move.from.last, move)
  true
}

// Returns none if no move covers the page.
pub fn MoveSet.landing(self, page: Page) -> Page? {
  claim every to: Page {
    (result == to) == any other: Move { @has(other) and other.takes(page, to) }
  }

  move = try @find(PageRange { first: page, last: page })
  move.to + (page - move.from.first)
}
