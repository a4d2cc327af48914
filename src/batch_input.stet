// Reads a batch from standard input, which has one change on each line:
//
//     # Chapter 3 was reflowed.
//     begin after 1
//     delete 40-58
//     move 59-400 to 61
//     add whales, baleen: 41 44
//     remove krill: 12
//     end
//
// With no move, `after N` may be left out. So may `begin` and `end` together, but then nothing
// shows that the whole batch arrived.
import io
import streams
import system
import ./batch { Batch }
import ./batch_draft { Draft }
import ./batch_line { Statement }
import ./mistakes { Mistake }

// A terminal silently drops what's past this many bytes of a line, and keeps the line's ending.
const terminal_line_bytes = 4095

const byte_order_mark = "\u{feff}"

// The first line that has a mistake. Lines are numbered from 1.
pub data BadLine { number: Int, mistake: Mistake }

pub BadLine is Shown {
  fn text(self) -> LogLine { "line {@number}: {@mistake}" }
}

// The input has ended, no line had a mistake, and this is the finished draft.
pub spec fn was_read_in_full(whole: Batch) -> Bool {
  each_raw_line returned _
    and check_terminal_line never failed
    and batch_line.parse_line never failed
    and Draft.add never failed
    and last Draft.finish returned finished
    and finished == whole
}

// Reads to the end of the input, or stops at the first line with a mistake.
pub fn read_batch() -> Batch {
  claim if succeeds { was_read_in_full(result) }
  claim if succeeds {
    result.is_safe_to_repeat() and batch.adds_nothing_invisible(result.changes)
  }

  is_from_terminal = Terminal.is_terminal(:input)
  var draft = Draft.new(), number = 0
  each_raw_line(raw => {
    number += 1
    if parse_raw_line(raw, number, is_from_terminal) is some(statement) { draft.add(statement) }
  }) catch Mistake(mistake) {
    fail BadLine { number, mistake }
  }

  draft.finish()
}

// Like `io.each_stdin_line`, but keeps a byte-order mark, which counts toward a terminal's limit.
fn each_raw_line<E>(handle: fn([u8]) fails E) {
  claim if succeeds {
    last io.read_stdin_chunk returned none and io.read_stdin_chunk never failed
  }

  var lines = streams.LineReader.new(system.no_limit)
  loop {
    chunk = io.read_stdin_chunk()
    has_ended = chunk is none
    var unread: List<u8> = chunk else []
    while lines.next_from_buffer(edit unread, has_ended) { handle(lines.line()) }
    if has_ended { return }
  }
}

// Returns none for a blank line or a comment.
fn parse_raw_line(raw: [u8], number: Int, is_from_terminal: Bool) -> Statement? {
  if is_from_terminal { check_terminal_line(raw) }
  batch_line.parse_line(if number == 1 { without_byte_order_mark(raw) } else { raw })
}

fn check_terminal_line(raw: [u8]) {
  if raw.size >= terminal_line_bytes { fail Mistake.may_be_cut }
}

fn without_byte_order_mark(raw: [u8]) -> [u8] { raw.strip_prefix(byte_order_mark) else raw }
