// The layout of a segment's file, which `encode` is proved to write and the readers rely on.
part of segment_file

// What a file is made of. Block i holds the postings from position `cuts[i]` up to `cuts[i + 1]`.
data Layout { postings: List<Posting>, cuts: List<Int>, directory: Directory }

spec fn Layout.block(self, at: Int) -> [Posting] {
  if 0 <= at < @cuts.size - 1 and 0 <= @cuts[at] <= @cuts[at + 1] <= @postings.size {
    @postings[@cuts[at]..@cuts[at + 1]]
  } else {
    []
  }
}

spec fn is_laid_out(contents: [u8], extent: Extent, source: Segment, layout: Layout) -> Bool {
  lists_in_order(layout.postings, source)
    and has_blocks(contents, layout.directory.blocks, layout.postings, layout.cuts)
    and layout.cuts[layout.directory.blocks.size] == layout.postings.size
    and layout.directory.deleted == source.deleted
    and ends_with_directory(contents, extent, layout.directory)
}

// The postings are just the segment's, sorted by heading.
spec fn lists_in_order(postings: [Posting], source: Segment) -> Bool {
  (every i in 0..postings.size {
    every j in i + 1..postings.size { postings[i].heading < postings[j].heading }
  })
    and all_from(postings, source)
    and (every heading, _ in source.postings {
      any posting in postings { posting.heading == heading }
    })
}

spec fn all_from(postings: [Posting], source: Segment) -> Bool {
  every posting in postings { source.postings.get(posting.heading) == posting.list }
}

spec fn has_blocks(contents: [u8], blocks: [Block], postings: [Posting], cuts: [Int]) -> Bool {
  cuts.size == blocks.size + 1 and cuts[0] == 0 and every i in 0..blocks.size {
    is_block(contents, blocks[i], postings, cuts[i], cuts[i + 1])
  }
}

spec fn is_block(contents: [u8], block: Block, postings: [Posting], from: Int, to: Int) -> Bool {
  0 <= from < to <= postings.size
    and block.first_heading == postings[from].heading
    and has_at(contents, block.extent, spelling(postings[from..to]))
}

spec fn ends_with_directory(contents: [u8], extent: Extent, directory: Directory) -> Bool {
  has_at(contents, extent, bytes.written(directory))
    and extent.offset + extent.size == contents.size
}

// The extent lies within the file, and has these bytes and their checksum.
spec fn has_at(contents: [u8], extent: Extent, part: [u8]) -> Bool {
  extent.offset + extent.size <= contents.size
    and contents[extent.offset..extent.offset + extent.size] == part
    and extent.checksum == crc.crc32c_of(0, part)
}

spec fn spelling(postings: [Posting]) -> [u8] {
  postings.flat_map(posting => bytes.written(posting))
}

proof fn block_is_there(contents: [u8], extent: Extent, source: Segment, layout: Layout, at: Int) {
  require is_laid_out(contents, extent, source, layout), 0 <= at < layout.directory.blocks.size
  claim has_at(contents, layout.directory.blocks[at].extent, spelling(layout.block(at)))
  claim 0 <= layout.cuts[at] <= layout.cuts[at + 1] <= layout.postings.size
  claim all_from(layout.block(at), source)
}

// A heading can only be in the last block that doesn't begin after it.
proof fn heading_is_in_block(
  contents: [u8],
  extent: Extent,
  source: Segment,
  layout: Layout,
  heading: Text,
  after: Int,
) {
  spec blocks = layout.directory.blocks

  require is_laid_out(contents, extent, source, layout), 0 <= after <= blocks.size
  require after == 0 or blocks[after - 1].first_heading <= heading
  require after == blocks.size or heading < blocks[after].first_heading

  claim if source.postings.has(heading) {
    after > 0 and any posting in layout.block(after - 1) { posting.heading == heading }
  }
}

// `found` has the first `count` postings, and nothing that isn't in the source.
spec fn has_first(found: Segment, source: Segment, postings: [Posting], count: Int) -> Bool {
  opaque
  (every heading, list in found.postings { source.postings.get(heading) == list })
    and every i in 0..min(count, postings.size) { found.postings.has(postings[i].heading) }
}

// `after` is `before` with these postings put in.
spec fn adds(before: Segment, postings: [Posting], after: Segment) -> Bool {
  opaque
  (every heading, list in after.postings {
    before.postings.get(heading) == list
      or any posting in postings { posting.heading == heading and posting.list == list }
  })
    and (every heading, _ in before.postings { after.postings.has(heading) })
    and every posting in postings { after.postings.has(posting.heading) }
}

proof fn has_more(
  before: Segment,
  after: Segment,
  source: Segment,
  postings: [Posting],
  from: Int,
  to: Int,
) {
  require 0 <= from <= to <= postings.size, all_from(postings[from..to], source)
  require has_first(before, source, postings, from), adds(before, postings[from..to], after)
  claim has_first(after, source, postings, to)
}
