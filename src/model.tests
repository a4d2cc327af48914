// A plain model of the spec, which shares no logic with the engine, and generated batches for it.
import ./batch { Change }
import ./pages { Page, PageRange }

// With so few headings and pages, generated changes often meet.
pub table Topic | heading: Str {
  whales        | "whales"
  baleen        | "whales, baleen"
  ahab          | "Ahab"
}

pub type SmallPage = Int where 1 <= it <= 12
pub type Edit = add(Topic, SmallPage) | delete(SmallPage, SmallPage)

pub fn changes_of(edits: [Edit]) -> List<Change> {
  edits.map(step => match step {
    :add(topic, page) => Change.add(topic.heading, [page])
    :delete(a, b) => Change.delete(PageRange { first: min(a, b), last: max(a, b) })
  })
}

data Entry { generation: Int, step: Edit }

// Remembers every edit with its generation, and never merges.
pub type Model { pub readonly generation: Int = 0, entries: List<Entry> = [] }

pub fn Model.new() -> Model { Model {} }

pub fn Model.apply(edit self, edits: [Edit]) {
  @generation += 1
  for step in edits { @entries.push(Entry { generation: @generation, step }) }
}

fn Model.is_deleted(self, page: Int, generation: Int) -> Bool {
  @entries.any(entry => {
    entry.generation > generation
      and entry.step is :delete(a, b)
      and (a <= page <= b or b <= page <= a)
  })
}

pub fn Model.lookup(self, topic: Topic) -> List<Page> {
  var found = List<Page>()
  for page in 1..=12 {
    is_live = @entries.any(entry => {
      entry.step == :add(topic, page) and not @is_deleted(page, entry.generation)
    })

    if is_live { found.push(page) }
  }

  found
}
