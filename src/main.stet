// Runs the commands, and chooses their exit codes. The whole program's claims are at the end.
import cli
import file_changes
import io
import ./batch { Batch, Heading }
import ./batch_draft { Incomplete }
import ./batch_input { BadLine }
import ./command_line
import ./listing { Row }
import ./locked_folder { LockedFolder }
import ./manifest { Generation, Manifest }
import ./mistakes { Mistake }
import ./pages { Page, PageRange }
import ./segment_file
import ./store

// Prints at once, so that the confirmation isn't lost in a buffer if the program is killed.
fn confirm(generation: Generation) { io.write_stdout("generation {generation}\n") }

// Every batch takes this route, whether it came from the command line or from standard input.
fn save_batch(folder: Path, entered: Batch) -> u8 {
  proved require entered.is_safe_to_repeat()

  generation = store.apply(folder, entered) catch e {
    return match e {
      store.WrongGeneration(refusal) => io.report(4, "locators: {refusal}")
      else => io.report(1, "locators: the batch isn't confirmed: {e}")
    }
  }

  confirm(generation) catch e {
    return io.report(3, "locators: saved generation {generation}, but couldn't print that: {e}")
  }

  // The batch is safe either way, so a failed merge is only a warning.
  store.merge_if_due(folder) catch e {
    return io.report(0, "locators: the batch is saved, but merging failed: {e}")
  }

  0
}

// Reads the whole batch before it saves any of it, or keeps other runs waiting.
fn save_input(folder: Path) -> u8 {
  // Only a finished draft is saved, and only if every line was read without a mistake.
  claim before store.apply(_, saved) { batch_input.was_read_in_full(saved) }

  save_batch(folder, batch_input.read_batch())
}

spec fn page_lines(found: [Page]) -> [u8] { found.flat_map(page => "{page}\n".bytes) }

fn print_lookup(folder: Path, heading: Text) -> u8 {
  claim if succeeds {
    last store.lookup(folder, heading) returned found and io.printed() == page_lines(found.pages)
  }

  // An older index may have headings that can't be entered now, so look before refusing one.
  found = store.lookup(folder, heading).pages
  print_pages(found)
  if found.is_empty() and Heading.of(heading) is none {
    return io.report(2, "locators: a heading is printable text, with no space at either end")
  }

  0
}

fn print_pages(found: [Page]) {
  claim io.printed() == page_lines(found)

  for page in found { Console.print("{page}") }
}

spec fn list_lines(generation: Generation, rows: [Row]) -> [u8] {
  "# generation {generation}\n".bytes + rows.flat_map(row => row.line().bytes + "\n".bytes)
}

// Reads the whole index before it prints, so that damage can't leave half a list.
fn print_list(folder: Path, range: PageRange) {
  claim before Console.print(_) { store.snapshot returned _ }
  claim if succeeds {
    last store.snapshot(folder) returned found
      and io.printed() == list_lines(found.generation, listing.rows(found.live, range))
  }

  found = store.snapshot(folder)
  print_rows(found.generation, listing.rows(found.live, range))
}

fn print_rows(generation: Generation, rows: [Row]) {
  claim io.printed() == list_lines(generation, rows)

  Console.print("# generation {generation}")
  for row in rows { Console.print(row.line()) }
}

fn print_segments(current: Manifest) {
  var previous = 0
  for entry in current.entries {
    name = manifest.file_name(entry.file.number)
    Console.print(
      "{name}: generations {previous + 1}-{entry.generation}, {entry.file.size()} bytes"
    )
    previous = entry.generation
  }
}

fn run() -> u8 {
  (folder, request) = command_line.read()
  match take request {
    :init => store.init(folder)
    :change(change) => return save_batch(folder, batch_draft.batch_of(change))
    :apply => return save_input(folder)
    :lookup(heading) => return print_lookup(folder, heading)
    :list(range) => print_list(folder, range)
    :merge => store.merge_all(folder)
    :verify => print_segments(store.verify(folder))
  }

  0
}

fn main() -> u8 {
  run() catch e {
    match e {
      cli.Error(usage) => cli.report(usage)
      Mistake(_) | BadLine(_) | Incomplete(_) => io.report(2, "locators: {e}")
      else => io.report(1, "locators: {e}")
    }
  }
}

// The rest of this file is the rules that every command has to keep. Most are about the store's
// files and locks, but they can't move to store.stet. Stet takes a rule for the whole program only
// in the file that has `main`, and only such a rule also covers code that goes around the store.

// A batch is confirmed only after the store has made it durable.
claim before confirm(generation) { last store.apply returned saved and saved == generation }

// However a batch is entered, it files no locator under a heading with an invisible character.
claim before store.apply(_, entered) { batch.adds_nothing_invisible(entered.changes) }

// A manifest is saved only under the exclusive lock that the one before it was read under.
claim before store.save_manifest(_, _) inside store.init,
    store.apply,
    store.merge_all,
    store.merge_if_due {
  io.Folder.lock.calls.size == 1
    and io.Folder.lock(shared: false) returned _
    and store.find_manifest returned _
}

// A merge starts from the manifest that's in force, once each of its directories has been checked.
claim before store.merge_from(_, _, current, _) inside store.merge_all, store.merge_if_due {
  last store.read_manifest returned found
    and found == current
    and store.check_directories(entries: current.entries) returned _
    and store.save_manifest never called
}

// Files are reached only through a LockedFolder, apart from clearing away killed saves.
claim never uses files except [
  LockedFolder.to_read,
  LockedFolder.to_edit,
  LockedFolder.to_create,
  io.Folder.read,
  io.Folder.open,
  io.Folder.exists,
  io.Folder.list,
  io.Folder.list_names,
  io.File.size,
  io.File.read_exact,
  io.Folder.save,
  io.Folder.save_new,
  io.Folder.remove,
  io.Folder.sync,
  file_changes.remove_temps,
]

// Each way of changing the folder has one function, whose claims say what it may do.
claim never uses io.Folder.save except [store.save_manifest]
claim never uses store.save_manifest except [store.init, store.apply, store.merge_from]
claim never uses io.Folder.save_new except [store.write_segment]
claim never uses io.Folder.remove except [store.save_and_sweep]

// No byte of a segment is used without its checksum being checked.
claim never uses io.File.read_exact except [segment_file.read_checked]
claim never uses io.Folder.read except [store.find_manifest]
