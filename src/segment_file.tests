import system { FakeDisk }
import ./batch { Change }
import ./pages { PageRange }

with Fs, Disk, FileInfo, FileControl = FakeDisk.new()

fn file_holding(contents: [u8]) -> io.File {
  Fs.files["segment"] = copy contents
  io.open("segment")
}

fn sample() -> Segment {
  Segment.of([
    Change.add("whales", [300, 7]),
    Change.add("Ahab", [1]),
    Change.add("Ægir", [70_000]),
    Change.add("harpoons", [2, 3]),
    Change.delete(PageRange { first: 40, last: 58 }),
  ])
}

test "headings are written in order" {
  encoded = encode(sample(), block_bytes: 1)
  directory = read_directory(file_holding(encoded.contents), encoded.directory)
  expect directory.blocks.map(block => copy block.first_heading)
    == ["Ahab", "harpoons", "whales", "Ægir"]
}

test "a segment reads back, whole or by heading" (
  changes: List<Change>,
  block_bytes: u8,
  other: Text,
) {
  // A file never holds a move, but only the deletion and the locators that stand for it.
  written = Segment.of(changes.filter(change => change is not :move(_)))
  encoded = encode(written, block_bytes)
  file = file_holding(encoded.contents)
  expect read_all(file, encoded.directory) == written

  for heading in written.postings.keys() + [other] {
    var expected = copy written
    expected.postings.retain((key, _) => key == heading)
    expect read_heading(file, encoded.directory, heading) == expected
  }
}

test "a change to any bit is noticed" {
  encoded = encode(sample(), block_bytes: 30)
  for at in 0..encoded.contents.size {
    for bit in 0..8 {
      var contents = copy encoded.contents
      contents[at] ^= u8(1 << bit)
      file = file_holding(contents)
      expect read_all(file, encoded.directory) fails Damaged { .. }

      // A lookup may not need the damaged block, but it never gets a wrong answer.
      for heading, list in sample().postings {
        found = read_heading(file, encoded.directory, heading) catch Damaged(_) { continue }
        expect found.postings.get(heading) == list and found.deleted == sample().deleted
      }
    }
  }
}

test "a file that's cut short or extended is noticed" {
  encoded = encode(sample())
  for size in 0..encoded.contents.size {
    expect read_heading(
      file_holding(encoded.contents[..size]),
      encoded.directory,
      "Ahab",
    ) fails Damaged { .. }
  }

  expect read_all(file_holding(concat([encoded.contents, "x"])), encoded.directory) fails Damaged {
    ..,
  }
}

test "another segment's file is noticed" {
  expected = encode(Segment.of([Change.add("whales", [1])]))
  other = encode(Segment.of([Change.add("whales", [2])]))
  expect read_all(file_holding(other.contents), expected.directory) fails Damaged { .. }
}

test "bytes that aren't a directory or a block are refused, even with the right checksum" {
  junk: List<u8> = [0xff, 0xff]
  extent = extent_from(junk, 0)
  expect read_all(file_holding(junk), extent) fails Damaged { .. }

  past_the_end = Extent { ..extent, offset: 1000 }
  blocks = [Block { first_heading: "Ahab", extent: each(extent, past_the_end) }]
  contents = concat([junk, bytes.encode(Directory { blocks, deleted: RangeSet.of([]) })])
  directory = extent_from(contents, junk.size)
  expect read_all(file_holding(contents), directory) fails Damaged { .. }
  expect read_heading(file_holding(contents), directory, "Ahab") fails Damaged { .. }
}
