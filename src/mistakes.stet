// What can be wrong with one line of a batch, or with a change on the command line.

// The two changes that name a heading. Each is both a kind of line and a command.
pub type Verb = add | remove

pub type Mistake =
  | may_be_cut
  | not_utf8
  | line_break
  | unknown_change
  | bad_heading
  | invisible(Char)
  | bad_pages
  | inline_comment(Verb)
  | colon_in_number
  | bad_range
  | bad_move
  | past_last_page
  | clashing_move
  | unguarded_move
  | bad_generation
  | late_begin
  | stray_end
  | after_end

pub Mistake is Shown {
  fn text(self) -> LogLine {
    match self {
      :may_be_cut => "a terminal may cut a line of 4,095 bytes or more, so put the batch in a file, and use `apply < FILE`"
      :not_utf8 => "this isn't UTF-8"
      :line_break => "a line has to end with LF or CR LF, and have no other line break"
      :unknown_change => "expected `add HEADING: PAGE...`, `remove HEADING: PAGE...`, `delete FIRST-LAST` or `move FIRST-LAST to PAGE`"
      :bad_heading => "a heading can't be blank or have control characters"
      :invisible(char) => {
        code = Int(char).hex(4).upper_ascii()
        "the heading has the invisible character U+{code}, so type it again without that"
      }
      :bad_pages => "expected a colon and then page numbers from 1 up, with spaces between them"
      :inline_comment(verb) => "put a comment on a line of its own, or if the `#` is part of the heading, use the `{verb.name}` command"
      :colon_in_number => "the last colon is between two digits, so put a space after it, or if it's part of the heading, end the line with `: PAGE...`"
      :bad_range => "expected a page or a rising range of pages, such as 40-58"
      :bad_move => "expected `move FIRST-LAST to PAGE`, such as `move 59-400 to 61`"
      :past_last_page =>
        "the move would take its last page beyond the largest, which is 9223372036854775807"
      :clashing_move => "this move's range shares a page with an earlier move's"
      :unguarded_move => "a batch with a move has to open with `begin after N` and close with `end`, where N is the generation that `list` prints"
      :bad_generation => "expected `begin after N`, where N is a whole number from 0"
      :late_begin => "`begin` can only come once, before the first change"
      :stray_end => "`end` has no `begin` to close"
      :after_end => "a change can't come after `end`"
    }
  }
}
