// What the scenes share. A scene is a test that runs the real command on a simulated machine.
import io
import server/scenarios { CommandResult, main_host, read_file_bytes, run_command }
import ../main
import ../model { Model, Topic }

// Plays the scene on a new machine that has an empty index in the folder `book`.
pub fn with_index(scene: fn()) {
  scenarios.run(main.main, autostart: false, () => {
    expect run_command("book init") == CommandResult {}
    scene()
  })
}

pub fn printed(stdout: Str) -> CommandResult { CommandResult { stdout } }

pub fn failed(message: Str) -> CommandResult {
  CommandResult { exit_code: 1, stderr: "locators: {message}\n" }
}

pub fn refused(message: Str) -> CommandResult {
  CommandResult { exit_code: 2, stderr: "locators: {message}\n" }
}

pub fn refused_at(actual: Int, after: Int) -> CommandResult {
  message = "the batch begins after {after}, but the index is at generation {actual}"
  CommandResult { exit_code: 4, stderr: "locators: {message}\n" }
}

pub const cut_short = "the batch was cut short: it has `begin` but no `end`"

pub fn on_host<T: Owned>(action: fn() -> T fails io.Error) -> T {
  main_host().run_function(() => action() catch e { panic("{e}") })
}

pub fn files_in_book() -> List<Text> { on_host(() => io.list_names("book")) }

pub fn saved_bytes(path: Str) -> List<u8> {
  read_file_bytes(path) else panic("the index has this file")
}

pub fn expect_lookups(expected: Model) {
  for topic in Topic.all {
    listed = expected.lookup(topic).map(page => "{page}\n").join("")
    expect run_command("book lookup '{topic.heading}'") == printed(listed)
  }
}

pub const lookups: List<Text> = ["book lookup whales", "book lookup Ahab"]

// Leaves whales on 5 and 12, in two segments.
pub fn add_two_batches() {
  _ = run_command("book add whales 5 12 41")
  _ = run_command("book delete 40-58")
}

// Leaves a large first segment that has whales on 41, and seven small ones, of which the first
// deletes that page. One more batch makes a merge of just the small ones due.
pub fn fill_until_merge_is_near() {
  others = List.filled_by(200, i => "add heading {i}: 300\n").join("")
  _ = run_command("book apply", input: "add whales: 12 41\n{others}")
  _ = run_command("book delete 40-58")
  for page in 50..56 { _ = run_command("book add whales {page}") }
  expect files_in_book().size == 1 + 8
}

// This follows `fill_until_merge_is_near`. It moves a locator of the large segment, and the page of
// one that was deleted there, and makes a merge due that leaves that segment out.
pub const moving_reflow = "begin after 8\ndelete 51\nmove 10-54 to 12\nadd Ahab: 13\nend\n"
pub const after_moving = "# generation 9\nadd Ahab: 13\nadd whales: 14 52 54 55 56\n"

// A heading with each invisible character that `add` refuses.
pub table Unseen   | heading: Str     | code: Str {
  soft_hyphen      | "wha\u{ad}les"   | "U+00AD"
  zero_width_space | "whales\u{200b}" | "U+200B"
  word_joiner      | "wha\u{2060}les" | "U+2060"
  byte_order_mark  | "\u{feff}whales" | "U+FEFF"
}
