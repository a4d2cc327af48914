// A plain model of the spec, which shares no logic with the engine, and generated batches for it.
import ./batch { Change }
import ./moves { Move }
import ./pages { Page, PageRange }

// With so few headings and pages, generated changes often meet.
pub table Topic | heading: Str {
  whales        | "whales"
  baleen        | "whales, baleen"
  ahab          | "Ahab"
}

pub type SmallPage = Int where 1 <= it <= 12

pub type Edit =
  | add(Topic, SmallPage)
  | remove(Topic, SmallPage, SmallPage)
  | delete(SmallPage, SmallPage)
  | move(SmallPage, SmallPage, to: SmallPage)

pub type FewEdits = List<Edit> where 1 <= it.size <= 4

fn is_between(page: Int, a: Int, b: Int) -> Bool { a <= page <= b or b <= page <= a }

fn Edit.vacates(self, page: Int) -> Bool { self is :move(a, b, _) and is_between(page, a, b) }

// Leaves out each move that shares a page with an earlier one, since a batch is refused for that.
pub fn without_clashes(edits: [Edit]) -> List<Edit> {
  var kept = List<Edit>()
  for step in edits {
    var clashes = false
    for page in 1..=12 {
      if step.vacates(page) and kept.any(earlier => earlier.vacates(page)) { clashes = true }
    }

    if not clashes { kept.push(step) }
  }

  kept
}

pub fn changes_of(edits: [Edit]) -> List<Change> {
  without_clashes(edits).map(step => match step {
    :add(topic, page) => Change.add(topic.heading, [page])
    :remove(topic, a, b) => Change.remove(topic.heading, [a, b])
    :delete(a, b) => Change.delete(PageRange { first: min(a, b), last: max(a, b) })
    :move(a, b, to) =>
      Change.move(Move { from: PageRange { first: min(a, b), last: max(a, b) }, to })
  })
}

pub fn line_of(step: Edit) -> Text {
  match step {
    :add(topic, page) => "add {topic.heading}: {page}"
    :remove(topic, a, b) => "remove {topic.heading}: {a} {b}"
    :delete(a, b) => "delete {min(a, b)}-{max(a, b)}"
    :move(a, b, to) => "move {min(a, b)}-{max(a, b)} to {to}"
  }
}

// Remembers every batch, and never merges.
pub type Model { pub readonly generation: Int = 0, batches: List<List<Edit>> = [] }

pub fn Model.new() -> Model { Model {} }

pub fn Model.apply(edit self, edits: [Edit]) {
  @generation += 1
  @batches.push(without_clashes(edits))
}

// What a batch does to a locator that was there before it.
fn page_after(topic: Topic, page: Page, edits: [Edit]) -> Page? {
  if edits.any(
    step => step is :remove(named, a, b) and named == topic and (page == a or page == b)
  ) {
    return none
  }

  if edits.any(step => step is :delete(a, b) and is_between(page, a, b)) { return none }
  for step in edits {
    if step is :move(a, b, to) and is_between(page, a, b) { return page - min(a, b) + to }
  }

  page
}

// Follows each locator from the batch that added it through all the later ones.
pub fn Model.lookup(self, topic: Topic) -> List<Page> {
  var found = List<Page>()
  for edits in @batches {
    found = found.filter_map(page => page_after(topic, page, edits))
    for step in edits {
      if step is :add(named, page) and named == topic { found.push(page) }
    }
  }

  Set.of(found).keys().sorted()
}
