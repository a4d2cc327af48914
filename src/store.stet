// The storage engine. An index is a folder that holds a manifest and the segments that it names.
//
// A change makes its new segment durable first, and then replaces the manifest in one atomic step.
// So a crash leaves the old manifest or the new one, and at worst a stray file that neither names.
// Each call locks the folder and starts from the manifest, which is all the recovery there is.
//
// The lock is released when its `LockedFolder` is dropped. So each pub function keeps one alive in
// `locked` until it returns, and the helpers take that and never the bare folder.
import file_changes
import io
import ./batch { Batch }
import ./locked_folder { LockedFolder }
import ./manifest { Entry, Generation, Manifest, StoredFile }
import ./merging
import ./pages { Page, PostingList }
import ./segment { Segment, is_live }
import ./segment_file { Damaged }

const manifest_name = "manifest"

// A folder with no manifest either never had an index, or has lost that file.
pub type NoManifest = no_index(folder: Text) | lost_manifest(folder: Text)

pub NoManifest is Shown {
  fn text(self) -> LogLine {
    match self {
      :no_index(folder) => "{folder} has no index (init makes one)"
      :lost_manifest(folder) => "{folder} has segments, but its manifest is missing"
    }
  }
}

// A batch was meant to come after another generation than the one that the index is at.
pub data WrongGeneration { expected: Generation, actual: Generation }

pub WrongGeneration is Shown {
  fn text(self) -> LogLine {
    "the batch begins after {@expected}, but the index is at generation {@actual}"
  }
}

// A file of this segment has been saved durably, under the name and directory that `file` gives.
spec fn has_saved(file: StoredFile, source: Segment) -> Bool {
  any io.Folder.save_new(_, name, contents, _, durable) returned _ {
    name == manifest.file_name(file.number)
      and durable
      and segment_file.stores(contents, file.directory, source)
  }
}

// All that has been read from the entry's file agrees with its being a file of this segment. That's
// true of any segment if the file was never read, so a claim can't be met by leaving one out.
spec fn is_stored(entry: Entry, source: Segment) -> Bool {
  any contents: List<u8> {
    segment_file.stores(contents, entry.file.directory, source)
      and every open_segment(_, opened) returned file {
        opened != entry or io.holds(file.name, contents)
      }
  }
}

spec fn are_stored(entries: [Entry], segments: [Segment]) -> Bool {
  segments.size == entries.size
    and every i in 0..entries.size { is_stored(entries[i], segments[i]) }
}

// A damaged file is that of no segment, so the claims that rest on `is_stored` say nothing of it.
spec fn met_no_damage() -> Bool {
  segment_file.read_checked never failed
    and segment_file.read_directory never failed
    and segment_file.read_block never failed
}

// Each of these segments has been read in full, and passed every check.
spec fn are_verified(entries: [Entry]) -> Bool {
  every entry in entries { read_segment(entry: entry) returned _ }
}

spec fn lists_live(found: PostingList, segments: [Segment], heading: Text) -> Bool {
  opaque
  every page: Page { found.pages.has(page) == is_live(segments, heading, page) }
}

// Makes an empty index, or keeps the one that's there.
pub fn init(path: Path) {
  claim before save_manifest(_, next) {
    last find_manifest returned found
      and if found is some(kept) { next == kept } else { next.entries.is_empty() }
  }

  locked = LockedFolder.to_create(path)

  // An existing manifest is saved again, since an earlier run may have died before it was durable.
  save_manifest(locked, find_manifest(locked) else Manifest.empty())
}

// Writes a batch as a new segment, and returns its generation once it's durable. After a failure,
// the batch is there whole or not at all.
pub fn apply(path: Path, entered: Batch) -> Generation {
  proved require entered.is_safe_to_repeat()

  claim before save_manifest(_, next) {
    last read_manifest returned current
      and last write_segment(_, _, written) returned file
      and has_saved(file, written)
      and last Segment.of(_, live) returned made
      and made == written
      and written.is_of(entered.changes, live)
      and next == current.with_batch(file)
  }

  // Moves and removals start from the live locators of the manifest in force, which are read before
  // any write.
  claim before Segment.of(_, live) {
    last read_manifest returned current
      and if batch.needs_live(entered.changes) {
        live is some(found) and every segments: List<Segment> {
          if are_stored(current.entries, segments) { found.holds_live(segments) }
        }
      }
  }

  claim before open_segment(_, _) { write_segment never called }
  claim before write_segment(_, _, _) { met_no_damage() }

  // Whatever is in the batch, nothing is written until the index has passed all of `verify`'s
  // checks.
  claim before write_segment(_, _, _) {
    last read_manifest returned current and are_verified(current.entries)
  }

  // A batch with `after` can only become the next generation, so it's saved once at most.
  claim before save_manifest(_, next) {
    if entered.after is some(expected) { next.generation() == expected + 1 }
  }

  claim save_manifest.calls.size <= 1
  claim if succeeds {
    last save_manifest(_, saved) returned _ and saved.generation() == result
  }

  locked = LockedFolder.to_edit(path)
  current = read_manifest(locked)

  // A batch that's saved on a damaged index would be lost when a backup is restored.
  live = check_for_damage(locked, current.entries, keep_live: batch.needs_live(entered.changes))

  if entered.after is some(expected) and expected != current.generation() {
    // The refusal may tell the indexer that an earlier run saved this batch, and that run may have
    // died before its manifest was durable.
    locked.folder.sync()
    fail WrongGeneration { expected, actual: current.generation() }
  }

  next = current.with_batch(write_segment(locked, current, Segment.of(entered.changes, live)))
  save_manifest(locked, next)
  next.generation()
}

// Reads every byte of the segments, and fails if any is damaged. With `keep_live` it returns their
// live locators, so that a move or a removal doesn't have to read them all again.
fn check_for_damage(locked: LockedFolder, entries: [Entry], keep_live: Bool) -> Segment? {
  claim if succeeds { met_no_damage() and are_verified(entries) }
  claim if succeeds and keep_live {
    result is some(live) and every segments: List<Segment> {
      if are_stored(entries, segments) { live.holds_live(segments) }
    }
  }

  // The full read checks each directory again. This quick pass comes first so that, as in a merge,
  // a missing or torn file is the one that's reported, ahead of a damaged block in an older one.
  check_directories(locked, entries)
  if keep_live { return read_live(locked, entries) }

  verify_segments(locked, entries)
  none
}

// The answer is that of the segments that the manifest names, oldest first, and of nothing else.
pub fn lookup(path: Path, heading: Text) -> PostingList {
  claim never uses files except [files.read, LockedFolder.to_read]
  claim io.Folder.lock.calls.size <= 1
  claim before open_segment(_, entry) {
    last read_manifest returned current and current.entries.has(entry)
  }

  claim never uses io.Folder.open except [open_segment]
  claim if succeeds { met_no_damage() }
  claim if succeeds {
    last read_manifest returned current and every segments: List<Segment> {
      if are_stored(current.entries, segments) { lists_live(result, segments, heading) }
    }
  }

  locked = LockedFolder.to_read(path)
  current = read_manifest(locked)
  look_in(locked, current.entries, heading)
}

fn look_in(locked: LockedFolder, entries: [Entry], heading: Text) -> PostingList {
  claim never uses files except [files.read]
  claim every segments: List<Segment> {
    if are_stored(entries, segments) {
      fails io.Error or (succeeds and lists_live(result, segments, heading))
    }
  }

  var parts = List<Segment>()
  for at, entry in entries {
    invariant parts.size == at
    invariant every i in 0..at {
      every source: Segment {
        if is_stored(entries[i], source) { parts[i].agrees_on(heading, source) }
      }
    }

    parts.push(read_heading(locked, entry, heading))
  }

  segment.lookup(parts, heading)
}

fn read_heading(locked: LockedFolder, entry: Entry, heading: Text) -> Segment {
  claim every source: Segment {
    if is_stored(entry, source) {
      fails io.Error or (succeeds and result.agrees_on(heading, source))
    }
  }

  segment_file.read_heading(open_segment(locked, entry), entry.file.directory, heading)
}

// The whole index at one generation. `live` holds just the locators that lookups give.
pub data Snapshot { generation: Generation, live: Segment }

pub fn snapshot(path: Path) -> Snapshot {
  claim never uses files except [files.read, LockedFolder.to_read]
  claim io.Folder.lock.calls.size <= 1
  claim before open_segment(_, entry) {
    last read_manifest returned current and current.entries.has(entry)
  }

  claim if succeeds { met_no_damage() }
  claim if succeeds {
    last read_manifest returned current
      and result.generation == current.generation()
      and every segments: List<Segment> {
        if are_stored(current.entries, segments) { result.live.holds_live(segments) }
      }
  }

  locked = LockedFolder.to_read(path)
  current = read_manifest(locked)
  Snapshot { generation: current.generation(), live: read_live(locked, current.entries) }
}

fn read_live(locked: LockedFolder, entries: [Entry]) -> Segment {
  claim never uses files except [files.read]
  claim if succeeds { met_no_damage() }
  claim if succeeds { are_verified(entries) }
  claim every segments: List<Segment> {
    if are_stored(entries, segments) {
      fails io.Error or (succeeds and result.holds_live(segments))
    }
  }

  read_merged(locked, entries, 0)
}

// Reads every byte of every segment in force, and returns the manifest if none is damaged.
pub fn verify(path: Path) -> Manifest {
  claim io.Folder.lock.calls.size <= 1
  claim if succeeds { met_no_damage() }
  claim if succeeds {
    last read_manifest returned current and current == result and are_verified(result.entries)
  }

  locked = LockedFolder.to_read(path)
  current = read_manifest(locked)
  verify_segments(locked, current.entries)
  current
}

fn verify_segments(locked: LockedFolder, entries: [Entry]) {
  claim if succeeds { met_no_damage() }
  claim if succeeds { are_verified(entries) }

  for entry in entries { _ = read_segment(locked, entry) }
}

// Merges all the segments into one, and removes the files that are no longer needed.
pub fn merge_all(path: Path) {
  locked = LockedFolder.to_edit(path)
  current = read_manifest(locked)
  check_directories(locked, current.entries)
  merge_from(path, locked, current, 0)
}

// Merges the newest segments if enough of them have piled up. Call it after a batch.
pub fn merge_if_due(path: Path) {
  locked = LockedFolder.to_edit(path)
  current = read_manifest(locked)
  check_directories(locked, current.entries)
  if merging.due_from(current.entries.map(entry => entry.file.size())) is some(from) {
    merge_from(path, locked, current, from)
  }
}

fn merge_from(path: Path, locked: LockedFolder, current: Manifest, from: Size) {
  // The new manifest keeps the older entries, and names one new file in place of the rest. That
  // file changes no lookup, whatever the segments hold.
  claim before save_manifest(_, next) {
    (next == current and write_segment never called)
      or (last write_segment(_, _, merged) returned file
        and has_saved(file, merged)
        and next.entries
          == current.entries[..from] + [Entry { generation: current.generation(), file }]
        and every segments: List<Segment> {
          if are_stored(current.entries, segments) { merging.can_replace(merged, segments, from) }
        })
  }

  // It reads only the segments that it replaces, and does so before it writes one.
  claim before open_segment(_, entry) {
    from <= current.entries.size
      and current.entries[from..].has(entry)
      and write_segment never called
  }

  claim before save_manifest(_, _) { met_no_damage() }
  claim if succeeds and current.entries.size - from >= 2 {
    last save_manifest(_, saved) returned _ and saved.entries.size == from + 1
  }

  // What an earlier crash left goes first, since it may be taking the room that this merge needs.
  _ = file_changes.remove_temps(path)
  save_and_sweep(locked, current)
  if current.entries.size - from < 2 { return }

  file = write_segment(locked, current, read_merged(locked, current.entries, from))
  save_and_sweep(locked, current.with_merge(from, file))
}

fn read_merged(locked: LockedFolder, entries: [Entry], from: Size) -> Segment {
  require from <= entries.size
  claim never uses files except [files.read]
  claim every segments: List<Segment> {
    if are_stored(entries, segments) {
      fails io.Error or (succeeds and merging.can_replace(result, segments, from))
    }
  }

  var run = List<Segment>()
  for at in from..entries.size {
    invariant run.size == at - from
    invariant every i in 0..run.size {
      every source: Segment {
        if is_stored(entries[from + i], source) { run[i] == source }
      }
    }

    run.push(read_segment(locked, entries[at]))
  }

  merged = merging.merge(run, has_older: from > 0)
  prove every segments: List<Segment> {
    if are_stored(entries, segments) { merging.can_replace(merged, segments, from) }
  } by {
    merging.a_merge_can_replace_its_run(merged, run, segments, from)
  }

  merged
}

// Only a manifest that this run has saved is known to be durable. One that it merely read may be
// undone by a power cut, which would bring back a manifest that needs the files removed here.
fn save_and_sweep(locked: LockedFolder, next: Manifest) {
  claim before io.Folder.remove(_, name, _) {
    last save_manifest(_, saved) returned _
      and manifest.is_segment_name(name)
      and every entry in saved.entries { manifest.file_name(entry.file.number) != name }
  }

  claim before io.Folder.remove(_, name, _) { name != manifest_name }

  save_manifest(locked, next)
  for found in locked.folder.list() {
    if found.stat.kind is :file
        and manifest.is_segment_name(found.name)
        and not next.names(found.name) {
      locked.folder.remove(found.name, durable: false)
    }
  }

  locked.folder.sync()
}

// `init` saves a manifest before there's any segment. So segments without one aren't left from a
// crash, and must not be taken for an empty index.
fn find_manifest(locked: LockedFolder) -> Manifest? {
  claim before io.Folder.read(_, name, _) { name == manifest_name }
  claim if succeeds and result is some(found) {
    last io.Folder.read(_, name, _) returned contents
      and name == manifest_name
      and manifest.decode(contents) == found
  }

  claim if succeeds and result is none {
    io.Folder.read(path: manifest_name) failed io.Error { reason: :missing, .. }
      and last io.Folder.list_names returned names
      and every name in names { not manifest.is_segment_name(name) }
  }

  contents = locked.folder.read(manifest_name) catch io.Error { reason: :missing, .. } {
    if locked.folder.list_names().any(name => manifest.is_segment_name(name)) {
      fail NoManifest.lost_manifest(locked.folder.name)
    }

    return none
  }

  manifest.decode(contents) else fail Damaged { path: locked.folder.name_of(manifest_name) }
}

fn read_manifest(locked: LockedFolder) -> Manifest {
  claim if succeeds { last find_manifest returned some(found) and found == result }

  find_manifest(locked) else fail NoManifest.no_index(locked.folder.name)
}

// Finds a segment that's missing, cut short or has a damaged directory, without reading any block.
fn check_directories(locked: LockedFolder, entries: [Entry]) {
  claim if succeeds { met_no_damage() }
  claim if succeeds {
    every entry in entries {
      any open_segment(within, opened) returned file {
        within.folder == locked.folder
          and opened == entry
          and segment_file.check_directory(file, entry.file.directory) returned _
      }
    }
  }

  for entry in entries {
    segment_file.check_directory(open_segment(locked, entry), entry.file.directory)
  }
}

fn save_manifest(locked: LockedFolder, next: Manifest) {
  claim io.Folder.save.calls.size <= 1
  claim if succeeds {
    any io.Folder.save(_, name, contents, _, durable) returned _ {
      name == manifest_name and contents == next.encode() and durable
    }
  }

  locked.folder.save(manifest_name, next.encode())
}

fn open_segment(locked: LockedFolder, entry: Entry) -> io.File {
  claim if succeeds {
    any io.Folder.open(folder, name) returned file {
      folder == locked.folder and file == result and name == manifest.file_name(entry.file.number)
    }
  }

  locked.folder.open(manifest.file_name(entry.file.number))
}

fn read_segment(locked: LockedFolder, entry: Entry) -> Segment {
  claim every source: Segment {
    if is_stored(entry, source) { fails io.Error or (succeeds and result == source) }
  }

  segment_file.read_all(open_segment(locked, entry), entry.file.directory)
}

// Never replaces a file. If a stray one has the next number, that number is skipped.
fn write_segment(locked: LockedFolder, current: Manifest, new_segment: Segment) -> StoredFile {
  claim if succeeds { has_saved(result, new_segment) }
  claim if succeeds {
    every entry in current.entries { entry.file.number < result.number }
  }

  var number = current.next_file_number()
  while locked.folder.exists(manifest.file_name(number)) { number += 1 }

  encoded = segment_file.encode(new_segment)
  locked.folder.save_new(manifest.file_name(number), encoded.contents)
  StoredFile { number, directory: encoded.directory }
}
