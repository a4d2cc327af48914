// Reads a batch that's written with one change on each line:
//
//     # Chapter 3 was reflowed.
//     begin after 1
//     delete 40-58
//     move 59-400 to 61
//     add whales, baleen: 41 44
//     remove krill: 12
//     end
//
// With no move, `after N` may be left out. So may `begin` and `end` together, but then nothing
// shows that the whole batch arrived.
import unicode
import ./batch { Batch, Change, Heading }
import ./manifest { Generation }
import ./mistakes { Mistake, Verb }
import ./moves { Move, MoveSet }
import ./pages { Page, PageRange }

// What can be wrong with a batch that has no mistake in any line.
pub table Incomplete | message: LogLine {
  cut_short          | "the batch was cut short: it has `begin` but no `end`"
  no_changes         | "the batch has no changes"
}

pub type Statement = begin(after: Generation?) | change(Change) | end

pub fn parse_page(text: Str) -> Page? { Page.of(try text.parse_digits(10)) }

pub fn parse_range(text: Str) -> PageRange? {
  (from, to) = text.cut('-')
  first = try parse_page(from)
  last = try parse_page(to else from)
  if first <= last { PageRange { first, last } } else { none }
}

fn parse_move(text: Str) -> Move {
  [range, "to", page] = text.words().list() else fail Mistake.bad_move
  from = parse_range(range) else fail Mistake.bad_range
  to = parse_page(page) else fail Mistake.bad_move
  Move.checked(from, to) else fail Mistake.past_last_page
}

fn parse_after(text: Str) -> Generation {
  words = text.words().list()
  if words.first() != "after" { fail Mistake.unknown_change }
  [_, number] = words else fail Mistake.bad_generation
  number.parse_digits(10) else fail Mistake.bad_generation
}

fn looks_like_pages(text: Str) -> Bool {
  text.chars.all(char => char.is_digit() or char.is_space())
    and text.chars.any(char => char.is_digit())
}

// In `whales: 41 # was: 40`, the last colon is part of a comment.
fn has_comment_after_pages(name: Str) -> Bool {
  (_, some(rest)) = name.cut(':') else return false
  rest.split(':').any(part => part.cut('#') is (before, some(_)) and looks_like_pages(before))
}

// In `Genesis 1:3`, the last colon may be the heading's own, with the pages forgotten.
fn is_between_digits(before: [u8], after: [u8]) -> Bool {
  before.last() is some('0'..='9') and after.first() is some('0'..='9')
}

// The last colon ends the heading, so a heading may have colons and digits of its own.
fn parse_locators(verb: Verb, text: Str) -> Change {
  (name, some(numbers)) = text.cut_last(':') else fail Mistake.bad_pages
  if has_comment_after_pages(name) { fail Mistake.inline_comment(verb) }
  if is_between_digits(name, numbers) { fail Mistake.colon_in_number }

  heading = Heading.of(unicode.trim(name)) else fail Mistake.bad_heading
  named = numbers.words().map(word => parse_page(word) else fail Mistake.bad_pages)
  if named.is_empty() { fail Mistake.bad_pages }
  match verb {
    :add => :add(heading, named)
    :remove => :remove(heading, named)
  }
}

// A terminal silently drops what's past this many bytes of a line, and keeps the line's ending.
const terminal_line_bytes = 4095

pub fn check_terminal_line(line: [u8]) {
  if line.size >= terminal_line_bytes { fail Mistake.may_be_cut }
}

fn is_line_break(char: Char) -> Bool { char is '\n'..='\r' | '\u{85}' | '\u{2028}' | '\u{2029}' }

// Returns none for a blank line or a comment.
pub fn parse_line(line: [u8]) -> Statement? {
  text = (line.utf8() else fail Mistake.not_utf8).trim()

  // An editor would show what follows a break as a line of its own, so a comment mustn't hide it.
  if text.chars.any(char => is_line_break(char)) { fail Mistake.line_break }
  if text.is_empty() or text.starts_with("#") { return none }

  match text.cut(' ') {
    ("begin", none) => Statement.begin(none)
    ("begin", some(rest)) => Statement.begin(parse_after(rest))
    ("end", none) => Statement.end
    ("add", some(rest)) => Statement.change(parse_locators(:add, rest))
    ("remove", some(rest)) => Statement.change(parse_locators(:remove, rest))
    ("delete", some(rest)) => {
      Statement.change(:delete(parse_range(rest.trim()) else fail Mistake.bad_range))
    }
    ("move", some(rest)) => Statement.change(:move(parse_move(rest)))
    else => fail Mistake.unknown_change
  }
}

type Stage = no_begin | begun | ended

// The part of a batch that has been read. Only `finish` gives out its changes.
pub type Draft {
  stage: Stage = :no_begin,
  after: Generation? = none,
  changes: List<Change> = [],
  moving: MoveSet = MoveSet.new(),
  pub readonly statements: ProofOnly<List<Statement>> = proof_only([]),
}
  claim match @stage {
    :no_begin => @statements == listed(@changes) and @after is none
    :begun => @statements == [Statement.begin(@after)] + listed(@changes)
    :ended => @statements == [Statement.begin(@after)] + listed(@changes) + [Statement.end]
  }
  claim @after is not none or not batch.has_moves(@changes)
  claim every move: Move { @moving.has(move) == @changes.has(:move(move)) }
  claim batch.has_no_clash(@changes)
  claim batch.adds_nothing_invisible(@changes)

spec fn listed(changes: [Change]) -> [Statement] { changes.map(change => Statement.change(change)) }

// The statements are all of the batch's changes and no others, either alone or between `begin` and
// `end`. The batch has just the generation that its `begin` gave.
pub spec fn is_whole_batch(statements: [Statement], whole: Batch) -> Bool {
  whole.changes.size > 0
    and ((statements == listed(whole.changes) and whole.after is none)
      or statements == [Statement.begin(whole.after)] + listed(whole.changes) + [Statement.end])
}

pub fn Draft.new() -> Draft {
  claim result.statements.size == 0

  Draft {}
}

pub fn Draft.add(edit self, take statement: Statement) {
  claim if succeeds { @statements == old @statements + [old statement] }

  spec next = @statements + [statement]
  match take statement {
    :begin(after) => {
      if @stage is not :no_begin or not @changes.is_empty() { fail Mistake.late_begin }
      (@stage, @after) = (:begun, after)
    }
    :change(change) => {
      if @stage is :ended { fail Mistake.after_end }
      if change is :add(heading, _) { batch.check_visible(heading) }
      if change is :move(move) {
        if @after is none { fail Mistake.unguarded_move }
        if not @moving.add(move) { fail Mistake.clashing_move }
      }

      @changes.push(change)
    }
    :end => {
      if @stage is not :begun { fail Mistake.stray_end }
      @stage = :ended
    }
  }

  @statements = proof_only(next)
}

// Call this when the input has ended, and not at `end`, since a mistake may follow that.
pub fn Draft.finish(take self) -> Batch {
  claim if succeeds { is_whole_batch(old @statements, result) }
  claim if succeeds {
    result.is_safe_to_repeat()
      and batch.has_no_clash(result.changes)
      and batch.adds_nothing_invisible(result.changes)
  }

  // Input that stops anywhere between `begin` and `end` gives no changes to save.
  claim if (old @statements).any(statement => statement is :begin(_))
      and not (old @statements).has(:end) {
    fails Incomplete.cut_short
  }

  if @stage is :begun { fail Incomplete.cut_short }
  if @changes.is_empty() { fail Incomplete.no_changes }
  Batch { changes: @changes, after: @after }
}
