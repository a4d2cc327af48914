fn span(first: Page, last: Page) -> PageRange { PageRange { first, last } }

test "the last page may land on the largest, and no further" {
  largest = Int.max_value()
  expect Move.checked(span(5, 7), largest - 1) is none
  expect Move.checked(span(1, largest), 2) is none

  var set = MoveSet.new()
  expect set.add(Move.checked(span(5, 7), largest - 2) else panic("it fits"))
  expect set.add(Move.checked(span(8, largest), 1) else panic("it fits"))
  expect set.landing(7) == largest and set.landing(largest) == largest - 7
}

type Small = Int where 1 <= it <= 40

test "a set of moves agrees with a table of every page" (drawn: List<(Small, u8, Small)>) {
  var set = MoveSet.new(), landings = Map<Int, Int>()
  for (first, width, to) in drawn {
    last = first + width % 5
    is_free = range_of(first, last).all(page => not landings.has(page))
    expect set.add(Move { from: span(first, last), to }) == is_free
    if is_free {
      for step, page in range_of(first, last) { landings[page] = to + step }
    }
  }

  for page in 1..50 { expect set.landing(page) == landings.get(page) }
}

fn range_of(first: Int, last: Int) -> List<Int> { List.filled_by(last - first + 1, i => first + i) }
