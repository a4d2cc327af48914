// The grammar of one line of a batch.
import unicode
import ./batch { Change, Heading }
import ./manifest { Generation }
import ./mistakes { Mistake, Verb }
import ./moves { Move }
import ./pages { Page, PageRange }

pub type Statement = begin(after: Generation?) | change(Change) | end

pub fn parse_page(text: Str) -> Page? { Page.of(try text.parse_digits(10)) }

pub fn parse_range(text: Str) -> PageRange? {
  (from, to) = text.cut('-')
  first = try parse_page(from)
  last = try parse_page(to else from)
  if first <= last { PageRange { first, last } } else { none }
}

fn parse_move(text: Str) -> Move {
  [range, "to", page] = text.words().list() else fail Mistake.bad_move
  from = parse_range(range) else fail Mistake.bad_range
  to = parse_page(page) else fail Mistake.bad_move
  Move.checked(from, to) else fail Mistake.past_last_page
}

fn parse_after(text: Str) -> Generation {
  words = text.words().list()
  if words.first() != "after" { fail Mistake.unknown_change }
  [_, number] = words else fail Mistake.bad_generation
  number.parse_digits(10) else fail Mistake.bad_generation
}

fn looks_like_pages(text: Str) -> Bool {
  text.chars.all(char => char.is_digit() or char.is_space())
    and text.chars.any(char => char.is_digit())
}

// In `whales: 41 # was: 40`, the last colon is part of a comment.
fn has_comment_after_pages(name: Str) -> Bool {
  (_, some(rest)) = name.cut(':') else return false
  rest.split(':').any(part => part.cut('#') is (before, some(_)) and looks_like_pages(before))
}

// In `Genesis 1:3`, the last colon may be the heading's own, with the pages forgotten.
fn is_between_digits(before: [u8], after: [u8]) -> Bool {
  before.last() is some('0'..='9') and after.first() is some('0'..='9')
}

// The last colon ends the heading, so a heading may have colons and digits of its own.
fn parse_locators(verb: Verb, text: Str) -> Change {
  (name, some(numbers)) = text.cut_last(':') else fail Mistake.bad_pages
  if has_comment_after_pages(name) { fail Mistake.inline_comment(verb) }
  if is_between_digits(name, numbers) { fail Mistake.colon_in_number }

  heading = Heading.of(unicode.trim(name)) else fail Mistake.bad_heading
  named = numbers.words().map(word => parse_page(word) else fail Mistake.bad_pages)
  if named.is_empty() { fail Mistake.bad_pages }
  match verb {
    :add => :add(heading, named)
    :remove => :remove(heading, named)
  }
}

fn is_line_break(char: Char) -> Bool { char is '\n'..='\r' | '\u{85}' | '\u{2028}' | '\u{2029}' }

// Returns none for a blank line or a comment.
pub fn parse_line(line: [u8]) -> Statement? {
  text = (line.utf8() else fail Mistake.not_utf8).trim()

  // An editor would show what follows a break as a line of its own, so a comment mustn't hide it.
  if text.chars.any(char => is_line_break(char)) { fail Mistake.line_break }
  if text.is_empty() or text.starts_with("#") { return none }

  match text.cut(' ') {
    ("begin", none) => Statement.begin(none)
    ("begin", some(rest)) => Statement.begin(parse_after(rest))
    ("end", none) => Statement.end
    ("add", some(rest)) => Statement.change(parse_locators(:add, rest))
    ("remove", some(rest)) => Statement.change(parse_locators(:remove, rest))
    ("delete", some(rest)) => {
      Statement.change(:delete(parse_range(rest.trim()) else fail Mistake.bad_range))
    }
    ("move", some(rest)) => Statement.change(:move(parse_move(rest)))
    else => fail Mistake.unknown_change
  }
}
