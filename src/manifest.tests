fn stored(number: Int, size: Size = 100) -> StoredFile {
  StoredFile { number, directory: Extent { offset: 0, size, checksum: 7 } }
}

fn sample() -> Manifest { Manifest.empty().with_batch(stored(1)).with_batch(stored(5)) }

test "batches are numbered from 1, whatever their files are called" {
  expect Manifest.empty().generation() == 0
  expect sample().entries.map(entry => entry.generation) == [1, 2]
  expect file_name(sample().next_file_number()) == "segment-000006"
}

test "a torn manifest is refused" {
  contents = sample().encode()
  expect decode(contents) == sample()
  for size in 0..contents.size {
    expect decode(contents[..size]) is none
    expect decode(List.filled(size, u8(0))) is none
  }
}

test "a change to any bit is noticed" {
  for at in 0..sample().encode().size {
    for bit in 0..8 {
      var contents = sample().encode()
      contents[at] ^= u8(1 << bit)
      expect decode(contents) is none
    }
  }
}
