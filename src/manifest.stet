// The manifest names the segments that are in force, oldest first.
import bytes { Bytes }
import crc
import ./segment_file { Extent }

// Batches are numbered from 1, so an index that has had none is at generation 0.
pub type Generation = Int where it >= 0

pub data StoredFile { number: Int, directory: Extent }

// The directory is the last thing in a segment's file.
pub fn StoredFile.size(self) -> Int { @directory.offset + @directory.size }

// A segment holds the batches after those of the segment before it, up to its own generation.
pub data Entry { generation: Generation, file: StoredFile }

pub type Manifest { pub readonly entries: List<Entry> = [] }
  claim every i in 1..@entries.size { @entries[i - 1].generation < @entries[i].generation }

Manifest is Bytes { is_saved = true }

pub fn Manifest.empty() -> Manifest { Manifest {} }

pub fn Manifest.generation(self) -> Generation { @entries.last()?.generation else 0 }

pub fn Manifest.next_file_number(self) -> Int {
  claim every entry in @entries { entry.file.number < result }

  (@entries.map(entry => entry.file.number).max() else 0) + 1
}

pub fn Manifest.with_batch(self, file: StoredFile) -> Manifest {
  claim result.generation() == @generation() + 1
  claim every entry in @entries { entry.generation < result.generation() }
  claim result.entries == @entries + [Entry { generation: result.generation(), file }]

  Manifest { entries: @entries + [Entry { generation: @generation() + 1, file }] }
}

// Puts one merged segment in place of all those from position `from` on.
pub fn Manifest.with_merge(self, from: Size, file: StoredFile) -> Manifest {
  require from < @entries.size
  claim result.generation() == @generation()
  claim result.entries == @entries[..from] + [Entry { generation: @generation(), file }]

  Manifest { entries: @entries[..from] + [Entry { generation: @generation(), file }] }
}

pub fn Manifest.names(self, name: Str) -> Bool {
  @entries.any(entry => file_name(entry.file.number) == name)
}

// The file begins with a CRC-32C of the rest.
pub fn Manifest.encode(self) -> List<u8> {
  body = bytes.encode(self)
  concat([crc.crc32c(0, body).le_bytes(), body])
}

// Returns none if the file is torn or damaged.
pub fn decode(contents: [u8]) -> Manifest? {
  claim if result is not none { contents.le32(0) == crc.crc32c(0, contents[4..]) }

  checksum = try contents.le32(0)
  body = contents[4..]
  if crc.crc32c(0, body) != checksum { return none }
  bytes.try_decode<Manifest>(body)
}

pub proof fn reads_back(saved: Manifest) { claim decode(saved.encode()) == saved }

pub fn file_name(number: Int) -> Text { "segment-{number.zero_pad(6)}" }

pub fn is_segment_name(name: Str) -> Bool {
  claim result == any number: Int { number >= 0 and name == file_name(number) }
  claim if result { name.starts_with("segment-") }

  name.strip_prefix("segment-")?.parse_digits(10) is some(number) and name == file_name(number)
}
