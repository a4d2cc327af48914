// Reads the command line, `locators FOLDER COMMAND`, and parses every operand before anything runs.
import cli
import ./batch { Change, Heading }
import ./batch_line
import ./mistakes { Mistake }
import ./pages { Page, PageRange }

// What the command line asks for. `add`, `remove` and `delete` are each one change.
pub type Request = init | change(Change) | apply | lookup(Text) | list(PageRange) | merge | verify

// Keeps a book index's headings and page numbers in FOLDER.
data Options { folder: cli.File, command: Command }

Options is cli.Cli { folder as "FOLDER", command as "COMMAND" }

// The comments on these cases, and on `Options`, are what `--help` prints.
type Command =
  | init  // make an empty index
  | add(heading: Heading, pages: SomePages)  // add locators, as one batch
  | remove(heading: Heading, pages: SomePages)  // take locators from one heading, as one batch
  | delete(range: Text)  // delete every locator on some pages, such as 40-58, as one batch
  // read lines of `add HEADING: PAGE...`, `remove HEADING: PAGE...` and `delete FIRST-LAST`, as one
  // batch. Put them between `begin` and `end` to have it refused if it's cut short. With
  // `begin after N`, it's saved only if the index is at generation N, and may have lines of
  // `move FIRST-LAST to PAGE`
  | apply
  | lookup(heading: Text)  // print a heading's pages in order
  | list(range: Text?)  // print the generation and every heading's pages, or just those in a range
  | merge  // merge all the segments into one, to save space
  | verify  // read the whole index for damage, and list its segments

type SomePages = List<PageOperand> where it.size > 0

// It's read as in a batch's line, since `cli` would let an integer have a sign.
data PageOperand { page: Page }

PageOperand is Shown {
  fn text(self) -> Text { "{@page}" }
}

PageOperand is FromText {
  misfit = "must be page numbers from 1 up, in digits alone"

  fn read(text: Str) -> PageOperand? { PageOperand { page: try batch_line.parse_page(text) } }
}

fn pages_of(operands: [PageOperand]) -> List<Page> { operands.map(operand => operand.page) }

// A range is a Text to `cli`, so that a bad one gets the same message as in a batch's line.
fn range_of(operand: Str) -> PageRange {
  batch_line.parse_range(operand) else fail Mistake.bad_range
}

fn request_of(take command: Command) -> Request {
  match take command {
    :init => :init
    :add(heading, added) => :change(:add(heading, pages_of(added)))
    :remove(heading, removed) => :change(:remove(heading, pages_of(removed)))
    :delete(range) => :change(:delete(range_of(range)))
    :apply => :apply
    :lookup(heading) => :lookup(heading)
    :list(none) => :list(pages.every_page)
    :list(some(range)) => :list(range_of(range))
    :merge => :merge
    :verify => :verify
  }
}

// Returns the index's folder, and what to do there.
pub fn read() -> (Path, Request) {
  options = cli.read<Options>("locators")
  (options.folder.path(), request_of(options.command))
}
