// A segment's file: blocks of posting lists, sorted by heading, and then a directory of the blocks
// that also has the deletions. A lookup reads just the directory and one block.
//
// The directory has each block's checksum, and the manifest has the directory's. So a torn, damaged
// or misnamed file is noticed before anything in it is believed.
import bytes { Bytes }
import crc
import io
import ./pages { PostingList, RangeSet }
import ./segment { Segment }

const usual_block_bytes = 16 * 1024

// Where some bytes are in a file, and their CRC-32C.
pub data Extent { offset: Size, size: Size, checksum: u32 }

data Posting { heading: Text, list: PostingList }
data Block { first_heading: Text, extent: Extent }
data Directory { blocks: List<Block>, deleted: RangeSet }

Posting is Bytes { is_saved = true }
Directory is Bytes { is_saved = true }

pub data Encoded { contents: List<u8>, directory: Extent }

// A file doesn't hold what was written to it.
pub data Damaged { path: Text }

pub Damaged is Shown {
  fn text(self) -> LogLine { "{@path} is damaged" }
}

fn extent_from(contents: [u8], offset: Size) -> Extent {
  part = contents[offset..]
  Extent { offset, size: part.size, checksum: crc.crc32c(0, part) }
}

// A block ends with the posting list that fills it, so no list is ever split.
pub fn encode(source: Segment, block_bytes: Size = usual_block_bytes) -> Encoded {
  var postings = source.postings.map((heading, list) => Posting { heading, list })
  postings.sort_by(posting => posting.heading[..])

  var contents = List<u8>(), blocks = List<Block>(), first = 0, offset = 0
  for at, posting in postings {
    bytes.encode_to(posting, edit contents)
    if contents.size - offset >= block_bytes or at == postings.size - 1 {
      blocks.push(Block {
        first_heading: postings[first].heading,
        extent: extent_from(contents, offset),
      })

      (first, offset) = (at + 1, contents.size)
    }
  }

  bytes.encode_to(Directory { blocks, deleted: source.deleted }, edit contents)
  directory = extent_from(contents, offset)
  Encoded { contents, directory }
}

fn read_checked(file: io.File, extent: Extent) -> List<u8> {
  claim if succeeds { crc.crc32c(0, result) == extent.checksum }

  part = file.read_exact(extent.offset, extent.size) else fail Damaged { path: file.name }
  if crc.crc32c(0, part) != extent.checksum { fail Damaged { path: file.name } }
  part
}

fn read_directory(file: io.File, extent: Extent) -> Directory {
  if file.size() != extent.offset + extent.size { fail Damaged { path: file.name } }
  bytes.try_decode<Directory>(read_checked(file, extent)) else fail Damaged { path: file.name }
}

fn read_block(file: io.File, block: Block) -> List<Posting> {
  contents = read_checked(file, block.extent)
  var postings = List<Posting>(), at = 0
  while at < contents.size {
    posting = bytes.try_decode_at<Posting>(contents, edit at) else fail Damaged { path: file.name }
    postings.push(posting)
  }

  postings
}

// A quick check, which doesn't read the blocks.
pub fn check_directory(file: io.File, extent: Extent) { _ = read_directory(file, extent) }

pub fn read_all(file: io.File, directory_extent: Extent) -> Segment {
  directory = read_directory(file, directory_extent)
  var found = Segment { deleted: directory.deleted }
  for block in directory.blocks {
    for posting in take read_block(file, block) { found.postings[posting.heading] = posting.list }
  }

  found
}

// Returns the part of the segment that bears on one heading: its pages, and all the deletions.
pub fn read_heading(file: io.File, directory_extent: Extent, heading: Str) -> Segment {
  directory = read_directory(file, directory_extent)
  var found = Segment { deleted: directory.deleted }
  after = directory.blocks.partition_point(block => block.first_heading <= heading)
  if after == 0 { return found }

  for posting in take read_block(file, directory.blocks[after - 1]) {
    if posting.heading == heading { found.postings[heading] = posting.list }
  }

  found
}
