import system { FakeDisk }
import ./model { Edit, Model, Topic }

with Fs, Disk, FileInfo, FileControl = FakeDisk.new()

const book: Path = "book"

type Step = enter(List<Edit>) | merge_newest(count: u8) | power_cut(seed: u8)

fn merge_newest(count: Int) {
  locked = LockedFolder.to_edit(book)
  current = read_manifest(locked)
  check_directories(locked, current.entries)
  merge_from(book, locked, current, max(current.entries.size - count, 0))
}

test "the store agrees with the model, through merges and power cuts" (steps: List<Step>) {
  var expected = Model.new()
  init(book)
  for step in steps {
    match step {
      :enter(edits) => {
        entered = Batch { changes: model.changes_of(edits), after: expected.generation }
        expected.apply(edits)
        expect apply(book, entered) == expected.generation
        expect apply(book, entered) fails WrongGeneration { .. }
        merge_if_due(book)
      }
      :merge_newest(count) => merge_newest(count % 6)
      :power_cut(seed) => Disk.restart(seed)
    }

    whole = snapshot(book)
    expect whole.generation == expected.generation
    for topic in Topic.all {
      expect lookup(book, topic.heading).pages == expected.lookup(topic)
      expect (whole.live.postings.get(topic.heading)?.pages else []) == expected.lookup(topic)
    }
  }
}

test "wherever the index is damaged, any batch is refused for that file, and changes nothing" (
  history: List<List<Edit>>,
  edits: List<Edit>,
  is_stale: Bool,
  file_choice: u8,
  byte_choice: u32,
) {
  init(book)

  // This heading fills a block, so that the first segment has more than one.
  _ = apply(book, Batch { changes: [:add("a".repeat(20_000), [1]), :add("b".repeat(20_000), [2])] })
  for at, earlier in history {
    _ = apply(book, Batch { changes: model.changes_of(earlier), after: at + 1 })
  }

  names = io.list_names(book)
  name = "book/{names[Int(file_choice) % names.size]}"
  var contents = copy Fs.files[name]
  contents[Int(byte_choice) % contents.size] ^= 1
  Fs.files[name] = contents
  before = copy Fs.files

  after = if is_stale { 0 } else { history.size + 1 }
  expect verify(book) fails Damaged { .. }
  _ = apply(book, Batch { changes: model.changes_of(edits), after }) catch Damaged(damaged) {
    expect damaged.path == name and Fs.files == before
    return
  }

  panic("the batch was saved")
}
