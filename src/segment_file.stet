// A segment's file: blocks of posting lists, sorted by heading, and then a directory of the blocks
// that also has the deletions. A lookup reads just the directory and one block.
//
// The directory has each block's checksum, and the manifest has the directory's. So a torn, damaged
// or misnamed file is noticed before anything in it is believed.
part proofs/segment_file

import bytes { Bytes }
import crc
import io
import ./pages { PostingList, RangeSet }
import ./segment { Segment }

const usual_block_bytes = 16 * 1024

// Where some bytes are in a file, and their CRC-32C.
pub data Extent { offset: Size, size: Size, checksum: u32 }

data Posting { heading: Text, list: PostingList }
data Block { first_heading: Text, extent: Extent }
data Directory { blocks: List<Block>, deleted: RangeSet }

Posting is Bytes { is_saved = true }
Directory is Bytes { is_saved = true }

pub data Encoded { contents: List<u8>, directory: Extent }

// A file doesn't hold what was written to it.
pub data Damaged { path: Text }

pub Damaged is Shown {
  fn text(self) -> LogLine { "{@path} is damaged" }
}

// A file with these contents and this directory is one of that segment. `encode` is proved to make
// such a file, and the readers to get the segment back from any such file.
pub spec fn stores(contents: [u8], directory: Extent, source: Segment) -> Bool {
  opaque
  any layout: Layout { is_laid_out(contents, directory, source, layout) }
}

fn extent_from(contents: [u8], offset: Size) -> Extent {
  part = contents[offset..]
  Extent { offset, size: part.size, checksum: crc.crc32c(0, part) }
}

// A block ends with the posting list that fills it, so no list is ever split.
pub fn encode(source: Segment, block_bytes: Size = usual_block_bytes) -> Encoded {
  claim stores(result.contents, result.directory, source)

  var postings = source.postings.map((heading, list) => Posting { heading, list })
  postings.sort_by(posting => posting.heading[..])
  prove lists_in_order(postings, source)

  spec var cuts: List<Int> = [0]
  var contents = List<u8>(), blocks = List<Block>(), first = 0, offset = 0
  for at, posting in postings {
    invariant has_blocks(contents, blocks, postings, cuts)
    invariant cuts[blocks.size] == first
      and 0 <= first <= at
      and (at < postings.size or first == at)
    invariant 0 <= offset <= contents.size and contents[offset..] == spelling(postings[first..at])
    invariant first < at or offset == contents.size

    bytes.encode_to(posting, edit contents)
    if contents.size - offset >= block_bytes or at == postings.size - 1 {
      blocks.push(Block {
        first_heading: postings[first].heading,
        extent: extent_from(contents, offset),
      })

      spec cuts = cuts + [at + 1]
      (first, offset) = (at + 1, contents.size)
    }
  }

  directory = Directory { blocks, deleted: source.deleted }
  bytes.encode_to(directory, edit contents)
  extent = extent_from(contents, offset)
  prove is_laid_out(contents, extent, source, Layout { postings, cuts, directory })
  Encoded { contents, directory: extent }
}

fn read_checked(file: io.File, extent: Extent) -> List<u8> {
  claim if succeeds { crc.crc32c(0, result) == extent.checksum }
  claim every contents: List<u8> {
    every expected: List<u8> {
      if io.holds(file.name, contents) and has_at(contents, extent, expected) {
        fails io.Error or (succeeds and result == expected)
      }
    }
  }

  part = file.read_exact(extent.offset, extent.size) else fail Damaged { path: file.name }
  if crc.crc32c(0, part) != extent.checksum { fail Damaged { path: file.name } }
  part
}

fn read_directory(file: io.File, extent: Extent) -> Directory {
  claim if succeeds { read_checked(file, extent) returned _ }
  claim if succeeds {
    any io.File.size(sized) returned size { sized == file and size == extent.offset + extent.size }
  }

  claim every contents: List<u8> {
    every expected: Directory {
      if io.holds(file.name, contents) and ends_with_directory(contents, extent, expected) {
        fails io.Error or (succeeds and result == expected)
      }
    }
  }

  if file.size() != extent.offset + extent.size { fail Damaged { path: file.name } }
  bytes.try_decode<Directory>(read_checked(file, extent)) else fail Damaged { path: file.name }
}

fn decode_block(contents: [u8]) -> List<Posting>? {
  claim every expected: List<Posting> {
    if contents == spelling(expected) { result == expected }
  }

  var postings = List<Posting>(), at = 0
  while at < contents.size {
    invariant every expected: List<Posting> {
      if contents == spelling(expected) {
        postings.is_prefix_of(expected)
          and 0 <= at <= contents.size
          and contents[at..] == spelling(expected[postings.size..])
      }
    }

    postings.push(try bytes.try_decode_at<Posting>(contents, edit at))
  }

  postings
}

fn read_block(file: io.File, block: Block) -> List<Posting> {
  claim every contents: List<u8> {
    every expected: List<Posting> {
      if io.holds(file.name, contents) and has_at(contents, block.extent, spelling(expected)) {
        fails io.Error or (succeeds and result == expected)
      }
    }
  }

  decode_block(read_checked(file, block.extent)) else fail Damaged { path: file.name }
}

// A quick check, which doesn't read the blocks.
pub fn check_directory(file: io.File, extent: Extent) {
  claim if succeeds { read_directory(file, extent) returned _ }

  _ = read_directory(file, extent)
}

fn add_postings(edit found: Segment, take postings: List<Posting>) {
  claim found.deleted == old found.deleted
  claim adds(old found, old postings, found)

  for posting in take postings { found.postings[posting.heading] = posting.list }
}

pub fn read_all(file: io.File, directory_extent: Extent) -> Segment {
  claim never uses files except [files.read]
  claim every contents: List<u8> {
    every source: Segment {
      if io.holds(file.name, contents) and stores(contents, directory_extent, source) {
        fails io.Error or (succeeds and result == source)
      }
    }
  }

  directory = read_directory(file, directory_extent)
  spec whole = directory
  var found = Segment { deleted: directory.deleted }
  for at, block in directory.blocks {
    invariant found.deleted == whole.deleted
    invariant every contents: List<u8> {
      every source: Segment {
        every layout: Layout {
          if io.holds(file.name, contents)
              and is_laid_out(contents, directory_extent, source, layout) {
            whole == layout.directory and has_first(found, source, layout.postings, layout.cuts[at])
          }
        }
      }
    }

    spec before = found
    postings = read_block(file, block)
    spec got = postings
    add_postings(edit found, postings)
    prove every contents: List<u8> {
      every source: Segment {
        every layout: Layout {
          if io.holds(file.name, contents)
              and is_laid_out(contents, directory_extent, source, layout) {
            has_first(found, source, layout.postings, layout.cuts[at + 1])
          }
        }
      }
    } by {
      block_is_there(contents, directory_extent, source, layout, at)
      prove got == layout.block(at)
      has_more(before, found, source, layout.postings, layout.cuts[at], layout.cuts[at + 1])
    }
  }

  found
}

fn list_for(take postings: List<Posting>, heading: Text) -> PostingList? {
  claim if result is some(list) {
    any posting in old postings { posting.heading == heading and posting.list == list }
  }

  claim if result is none {
    every posting in old postings { posting.heading != heading }
  }

  for posting in take postings {
    if posting.heading == heading { return posting.list }
  }

  none
}

// Returns the part of the segment that bears on one heading: its pages, and all the deletions.
pub fn read_heading(file: io.File, directory_extent: Extent, heading: Text) -> Segment {
  claim never uses files except [files.read]
  claim every contents: List<u8> {
    every source: Segment {
      if io.holds(file.name, contents) and stores(contents, directory_extent, source) {
        fails io.Error or (succeeds and result.agrees_on(heading, source))
      }
    }
  }

  directory = read_directory(file, directory_extent)
  after = directory.blocks.partition_point(block => block.first_heading <= heading)
  prove every contents: List<u8> {
    every source: Segment {
      every layout: Layout {
        if io.holds(file.name, contents)
            and is_laid_out(contents, directory_extent, source, layout) {
          directory == layout.directory
            and (after == 0
              or (has_at(
                contents,
                directory.blocks[after - 1].extent,
                spelling(layout.block(after - 1)),
              ) and all_from(layout.block(after - 1), source)))
            and (not source.postings.has(heading)
              or (after > 0
                and any posting in layout.block(after - 1) { posting.heading == heading }))
        }
      }
    }
  } by {
    prove directory == layout.directory
    heading_is_in_block(contents, directory_extent, source, layout, heading, after)
    if after > 0 {
      block_is_there(contents, directory_extent, source, layout, after - 1)
    }
  }

  var found = Segment { deleted: directory.deleted }
  if after == 0 { return found }

  if list_for(read_block(file, directory.blocks[after - 1]), heading) is some(list) {
    found.postings[heading] = list
  }

  found
}
