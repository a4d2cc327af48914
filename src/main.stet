// Runs the commands, and chooses their exit codes. The whole program's claims are at the end.
import cli
import file_changes
import io
import ./batch { Batch, Change, Heading }
import ./batch_draft { Incomplete }
import ./batch_input { BadLine }
import ./batch_line
import ./listing { Row }
import ./locked_folder { LockedFolder }
import ./manifest { Generation, Manifest }
import ./mistakes { Mistake }
import ./pages { Page, PageRange }
import ./segment_file
import ./store

// Keeps a book index's headings and page numbers in FOLDER.
data Options { folder: cli.File, command: Command }

type Command =
  | init  // make an empty index
  | add(heading: Heading, pages: SomePages)  // add locators, as one batch
  | remove(heading: Heading, pages: SomePages)  // take locators from one heading, as one batch
  | delete(range: Text)  // delete every locator on some pages, such as 40-58, as one batch
  // read lines of `add HEADING: PAGE...`, `remove HEADING: PAGE...` and `delete FIRST-LAST`, as one
  // batch. Put them between `begin` and `end` to have it refused if it's cut short. With
  // `begin after N`, it's saved only if the index is at generation N, and may have lines of
  // `move FIRST-LAST to PAGE`
  | apply
  | lookup(heading: Text)  // print a heading's pages in order
  | list(range: Text?)  // print the generation and every heading's pages, or just those in a range
  | merge  // merge all the segments into one, to save space
  | verify  // read the whole index for damage, and list its segments

type SomePages = List<PageOperand> where it.size > 0

// It's read as in a batch's line, since `cli` would let an integer have a sign.
data PageOperand { page: Page }

PageOperand is Shown {
  fn text(self) -> Text { "{@page}" }
}

PageOperand is FromText {
  misfit = "must be page numbers from 1 up, in digits alone"

  fn read(text: Str) -> PageOperand? { PageOperand { page: try batch_line.parse_page(text) } }
}

fn pages_of(operands: [PageOperand]) -> List<Page> { operands.map(operand => operand.page) }

Options is cli.Cli { folder as "FOLDER", command as "COMMAND" }

// Prints at once, so that the confirmation isn't lost in a buffer if the program is killed.
fn confirm(generation: Generation) { io.write_stdout("generation {generation}\n") }

fn apply(folder: Path, entered: Batch) -> u8 {
  proved require entered.is_safe_to_repeat()

  generation = store.apply(folder, entered) catch e {
    return match e {
      store.WrongGeneration(refusal) => io.report(4, "locators: {refusal}")
      else => io.report(1, "locators: the batch isn't confirmed: {e}")
    }
  }

  confirm(generation) catch e {
    return io.report(3, "locators: saved generation {generation}, but couldn't print that: {e}")
  }

  // The batch is safe either way, so a failed merge is only a warning.
  store.merge_if_due(folder) catch e {
    return io.report(0, "locators: the batch is saved, but merging failed: {e}")
  }

  0
}

fn add(folder: Path, heading: Heading, added: [Page]) -> u8 {
  batch.check_visible(heading) catch e { return io.report(2, "locators: {e}") }
  apply(folder, Batch { changes: [Change.add(heading, added)] })
}

fn refuse_range() -> u8 { io.report(2, "locators: {Mistake.bad_range}") }

fn delete(folder: Path, range: Str) -> u8 {
  deleted = batch_line.parse_range(range) else return refuse_range()
  apply(folder, Batch { changes: [Change.delete(deleted)] })
}

// Reads the whole batch before it saves any of it, or keeps other runs waiting.
fn apply_input(folder: Path) -> u8 {
  // Only a finished draft is saved, and only if every line was read without a mistake.
  claim before store.apply(_, saved) { batch_input.was_read_in_full(saved) }

  entered = batch_input.read_batch() catch e {
    return match e {
      BadLine(_) | Incomplete(_) => io.report(2, "locators: {e}")
      else => io.report(1, "locators: {e}")
    }
  }

  apply(folder, entered)
}

spec fn page_lines(found: [Page]) -> [u8] { found.flat_map(page => "{page}\n".bytes) }

fn print_lookup(folder: Path, heading: Text) -> u8 {
  claim if succeeds {
    last store.lookup(folder, heading) returned found and io.printed() == page_lines(found.pages)
  }

  // An older index may have headings that can't be entered now, so look before refusing one.
  found = store.lookup(folder, heading).pages
  print_pages(found)
  if found.is_empty() and Heading.of(heading) is none {
    return io.report(2, "locators: a heading is printable text, with no space at either end")
  }

  0
}

fn print_pages(found: [Page]) {
  claim io.printed() == page_lines(found)

  for page in found { Console.print("{page}") }
}

spec fn list_lines(generation: Generation, rows: [Row]) -> [u8] {
  "# generation {generation}\n".bytes + rows.flat_map(row => row.line().bytes + "\n".bytes)
}

// Reads the whole index before it prints, so that damage can't leave half a list.
fn print_list(folder: Path, range: PageRange) {
  claim before Console.print(_) { store.snapshot returned _ }
  claim if succeeds {
    last store.snapshot(folder) returned found
      and io.printed() == list_lines(found.generation, listing.rows(found.live, range))
  }

  found = store.snapshot(folder)
  print_rows(found.generation, listing.rows(found.live, range))
}

fn print_rows(generation: Generation, rows: [Row]) {
  claim io.printed() == list_lines(generation, rows)

  Console.print("# generation {generation}")
  for row in rows { Console.print(row.line()) }
}

fn print_segments(current: Manifest) {
  var previous = 0
  for entry in current.entries {
    name = manifest.file_name(entry.file.number)
    Console.print(
      "{name}: generations {previous + 1}-{entry.generation}, {entry.file.size()} bytes"
    )
    previous = entry.generation
  }
}

fn run(folder: Path, command: Command) -> u8 {
  match command {
    :init => store.init(folder)
    :add(heading, added) => return add(folder, heading, pages_of(added))
    :remove(heading, removed) =>
      return apply(folder, Batch { changes: [Change.remove(heading, pages_of(removed))] })
    :delete(range) => return delete(folder, range)
    :apply => return apply_input(folder)
    :lookup(heading) => return print_lookup(folder, heading)
    :list(none) => print_list(folder, pages.every_page)
    :list(some(range)) =>
      print_list(folder, batch_line.parse_range(range) else return refuse_range())
    :merge => store.merge_all(folder)
    :verify => print_segments(store.verify(folder))
  }

  0
}

fn main() -> u8 {
  options = cli.read<Options>("locators") catch e { return cli.report(e) }
  run(options.folder.path(), options.command) catch e { io.report(1, "locators: {e}") }
}

// The rest of this file is the rules that every command has to keep. Most are about the store's
// files and locks, but they can't move to store.stet. Stet takes a rule for the whole program only
// in the file that has `main`, and only such a rule also covers code that goes around the store.

// A batch is confirmed only after the store has made it durable.
claim before confirm(generation) { last store.apply returned saved and saved == generation }

// However a batch is entered, it files no locator under a heading with an invisible character.
claim before store.apply(_, entered) { batch.adds_nothing_invisible(entered.changes) }

// A manifest is saved only under the exclusive lock that the one before it was read under.
claim before store.save_manifest(_, _) inside store.init,
    store.apply,
    store.merge_all,
    store.merge_if_due {
  io.Folder.lock.calls.size == 1
    and io.Folder.lock(shared: false) returned _
    and store.find_manifest returned _
}

// A merge starts from the manifest that's in force.
claim before store.merge_from(_, _, current, _) inside store.merge_all, store.merge_if_due {
  last store.recover returned found and found == current and store.save_manifest never called
}

// Files are reached only through a LockedFolder, apart from clearing away killed saves.
claim never uses files except [
  LockedFolder.to_read,
  LockedFolder.to_edit,
  LockedFolder.to_create,
  io.Folder.read,
  io.Folder.open,
  io.Folder.exists,
  io.Folder.list,
  io.Folder.list_names,
  io.File.size,
  io.File.read_exact,
  io.Folder.save,
  io.Folder.save_new,
  io.Folder.remove,
  io.Folder.sync,
  file_changes.remove_temps,
]

// Each way of changing the folder has one function, whose claims say what it may do.
claim never uses io.Folder.save except [store.save_manifest]
claim never uses store.save_manifest except [store.init, store.apply, store.merge_from]
claim never uses io.Folder.save_new except [store.write_segment]
claim never uses io.Folder.remove except [store.save_and_sweep]

// No byte of a segment is used without its checksum being checked.
claim never uses io.File.read_exact except [segment_file.read_checked]
claim never uses io.Folder.read except [store.find_manifest]
