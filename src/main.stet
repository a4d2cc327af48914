// The command that drives the storage engine: locators FOLDER COMMAND.
import cli
import io
import ./batch { Change, Heading }
import ./manifest { Generation }
import ./pages { Page }
import ./store

// A batch is confirmed only after the store has made it durable.
claim before confirm(generation) { last store.apply returned saved and saved == generation }

// Keeps a book index's headings and page numbers in FOLDER.
data Options { folder: cli.File, command: Command }

type Command =
  | init                                     // make an empty index
  | add(heading: Heading, pages: SomePages)  // add locators, as one batch
  | lookup(heading: Heading)                 // print a heading's pages in order

type SomePages = List<Page> where it.size > 0

Options is cli.Cli { folder as "FOLDER", command as "COMMAND" }

// Prints at once, so that the confirmation isn't lost in a buffer if the program is killed.
fn confirm(generation: Generation) { io.write_stdout("generation {generation}\n") }

fn apply(folder: Path, changes: [Change]) -> u8 {
  generation = store.apply(folder, changes) catch e {
    return io.report(1, "locators: the batch isn't confirmed: {e}")
  }

  confirm(generation) catch e {
    return io.report(3, "locators: saved generation {generation}, but couldn't print that: {e}")
  }

  0
}

fn run(folder: Path, command: Command) -> u8 {
  match command {
    :init => store.init(folder)
    :add(heading, added) => return apply(folder, [Change.add(heading, added)])
    :lookup(heading) => for page in store.lookup(folder, heading).pages { Console.print("{page}") }
  }

  0
}

fn main() -> u8 {
  options = cli.read<Options>("locators") catch e { return cli.report(e) }
  run(options.folder.path(), options.command) catch e { io.report(1, "locators: {e}") }
}
