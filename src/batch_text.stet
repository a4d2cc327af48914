// Reads a batch that's written with one change on each line:
//
//     # Chapter 3 was reflowed.
//     delete 40-58
//     add whales, baleen: 41 44
import unicode
import ./batch { Change, Heading }
import ./pages { Page, PageRange }

pub table Problem | message: LogLine {
  not_utf8        | "this isn't UTF-8"
  line_break      | "a line has to end with LF or CR LF, and have no other line break"
  unknown_change  | "expected `add HEADING: PAGE...` or `delete FIRST-LAST`"
  bad_heading     | "a heading can't be blank or have control characters"
  bad_pages       | "expected a colon and then page numbers from 1 up, with spaces between them"
  bad_range       | "expected a page or a rising range of pages, such as 40-58"
}

fn parse_page(text: Str) -> Page? { Page.of(try text.parse_digits(10)) }

pub fn parse_range(text: Str) -> PageRange? {
  (from, to) = text.cut('-')
  first = try parse_page(from)
  last = try parse_page(to else from)
  if first <= last { PageRange { first, last } } else { none }
}

// The last colon ends the heading, so a heading may have colons and digits of its own.
fn parse_addition(text: Str) -> Change {
  (name, some(numbers)) = text.cut_last(':') else fail Problem.bad_pages
  heading = Heading.of(unicode.trim(name)) else fail Problem.bad_heading
  added = numbers.words().map(word => parse_page(word) else fail Problem.bad_pages)
  if added.is_empty() { fail Problem.bad_pages }
  :add(heading, added)
}

fn is_line_break(char: Char) -> Bool { char is '\n'..='\r' | '\u{85}' | '\u{2028}' | '\u{2029}' }

// Returns none for a blank line or a comment.
pub fn parse_line(line: [u8]) -> Change? {
  text = (line.utf8() else fail Problem.not_utf8).trim()

  // An editor would show what follows a break as a line of its own, so a comment mustn't hide it.
  if text.chars.any(char => is_line_break(char)) { fail Problem.line_break }
  if text.is_empty() or text.starts_with("#") { return none }

  match text.cut(' ') {
    ("add", some(rest)) => parse_addition(rest)
    ("delete", some(rest)) => Change.delete(parse_range(rest.trim()) else fail Problem.bad_range)
    else => fail Problem.unknown_change
  }
}
