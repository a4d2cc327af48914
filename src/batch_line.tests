fn addition(heading: Heading, added: [Page]) -> Statement { :change(:add(heading, added)) }
fn removal(heading: Heading, removed: [Page]) -> Statement { :change(:remove(heading, removed)) }
fn deletion(first: Page, last: Page) -> Statement { :change(:delete(PageRange { first, last })) }

test "each kind of line" {
  expect parse_line("add whales, baleen: 44 41") == addition("whales, baleen", [44, 41])
  expect parse_line("  add  2001: A Space Odyssey :9 ") == addition("2001: A Space Odyssey", [9])
  expect parse_line(" remove  Genesis 1:3: 7 7\r") == removal("Genesis 1:3", [7, 7])
  expect parse_line("delete 40-58") == deletion(40, 58)
  expect parse_line("delete 40") == deletion(40, 40)
  expect parse_line(each("begin", " \tbegin ")) == Statement.begin(none)
  expect parse_line(each("begin after 0", " begin  after  00\r")) == Statement.begin(0)
  expect parse_line("begin after 12") == Statement.begin(12)
  expect parse_line(each("end", "  end\r")) == Statement.end
  expect parse_line("add end: 4") == addition("end", [4])
  expect parse_line("# delete 40") is none
  expect parse_line(" \t") is none
}

test "each kind of mistake" {
  expect parse_line([0xff]) fails :not_utf8
  expect parse_line(each("erase 4", "add", "remove", "delete", "move")) fails :unknown_change
  expect parse_line(each("remove 4", "remove whales")) fails :bad_pages
  expect parse_line(each("begin 4", "Begin", "end # done", "ending", "en")) fails :unknown_change
  expect parse_line(each("add : 4", "add a\tb: 4")) fails :bad_heading
  expect parse_line(each("add a\u{202e}b: 4", "add a\u{200f}b: 4")) fails :bad_heading
}

test "a page is a whole number from 1 up" {
  wrong = each("", "0", "-4", "+4", "xii", "1,200", "41-43", "9223372036854775808")
  expect parse_line("{each("add", "remove")} whales: {wrong}") fails :bad_pages
  expect parse_line("add whales 4") fails :bad_pages
}

test "a move has a range or a page, `to`, and a page" {
  expect parse_line(each("move 59-400 to 61", " move  59-400  to  61 \r"))
    == Statement.change(:move(Move { from: PageRange { first: 59, last: 400 }, to: 61 }))
  expect parse_line("move 7 to 7")
    == Statement.change(:move(Move { from: PageRange { first: 7, last: 7 }, to: 7 }))

  wrong = each(
    "5",
    "5 to",
    "5 6",
    "5 by 6",
    "5 to 0",
    "5 to +2",
    "5-6 to 7-8",
    "5 to 6 # why",
    "5to6",
    "40 58 to 1",
  )
  expect parse_line("move {wrong}") fails :bad_move
  expect parse_line("move 1-2 to 9223372036854775807") fails :past_last_page
}

test "a generation is a whole number from 0" {
  wrong = each("", "-1", "+1", "one", "1.0", "1 2", "1 # list", "9223372036854775808")
  expect parse_line("begin after {wrong}") fails :bad_generation
  expect parse_line(each("begin after1", "begin After 1", "begin before 1")) fails :unknown_change
}

test "a range is never guessed at" {
  wrong = each("58-40", "140-58", "40-", "-58", "0-5", "40 58", "1-2-3")
  expect parse_line("delete {wrong}") fails :bad_range
  if wrong != "40 58" { expect parse_line("move {wrong} to 1") fails :bad_range }
}

test "a heading may have colons, digits and `#`, unless it looks like one of two slips" {
  expect parse_line("add krill:45") == addition("krill", [45])
  for heading in ["Apollo 13", "Genesis 1:3", "Space: 1999", "Beethoven: Symphony #5", "No: #5"] {
    expect parse_line("add {heading}: 7") == addition(heading, [7])
  }

  expect parse_line(
    each("add Apollo 13:41", "add Genesis 1:3 7", "add Genesis 1:3-5")
  ) fails :colon_in_number
  remark = each("# was: 40", "# was: forty", "# see Genesis 1:3", "# was: 40: 39")
  expect parse_line("add whales: 41{each(" ", "\t")}{remark}") fails :inline_comment(:add)
  expect parse_line("add whales: 41 # was 40") fails :bad_pages
}

fn expect_entered(line: Str, heading: Heading, page: Page) {
  if holds_a_comment(heading) {
    expect parse_line(line) fails :inline_comment(:add)
  } else {
    expect parse_line(line) == addition(heading, [page])
  }
}

test "any heading can be entered in a batch, unless it looks like a comment" (
  heading: Heading,
  page: Page,
) {
  expect_entered("add {heading}: {page}", heading, page)
}

// Unicode's mandatory line breaks. An editor may show any of them as the end of a line.
table Ending          | text: Str  | is_usual: Bool {
  lf                  | "\n"       | true
  cr_lf               | "\r\n"     | true
  cr                  | "\r"       | false
  vertical_tab        | "\u{b}"    | false
  form_feed           | "\u{c}"    | false
  next_line           | "\u{85}"   | false
  line_separator      | "\u{2028}" | false
  paragraph_separator | "\u{2029}" | false
}

type Line = blank | comment | add(Page) | delete(Page)

test "however its lines end, a batch is read in full or refused" (lines: List<(Line, Ending)>) {
  var text = "", expected = List<Statement>()
  for (line, ending) in lines {
    match line {
      :blank => {}
      :comment => text.add("# Chapter 3")
      :add(page) => {
        text.add("add whales: {page}")
        expected.push(addition("whales", [page]))
      }
      :delete(page) => {
        text.add("delete {page}")
        expected.push(deletion(page, page))
      }
    }

    text.add(ending.text)
  }

  found = text.lines().filter_map(line => parse_line(line)) catch _ {
    expect lines.any(((_, ending)) => not ending.is_usual)
    return
  }

  expect found == expected
}

// Unicode's space separators, and the tab.
const spaces = "\t \u{a0}\u{1680}\u{2000}\u{2001}\u{2002}\u{2003}\u{2004}\u{2005}\u{2006}\u{2007}"
  + "\u{2008}\u{2009}\u{200a}\u{202f}\u{205f}\u{3000}"

test "no kind of space around a heading makes it another heading" (heading: Heading) {
  space = each(spaces.char_list())
  for padded in ["{space}{heading}", "{heading}{space}", " {space} {heading} {space} "] {
    expect_entered("add {padded}: 4", heading, 4)
    expect Heading.of(padded) is none
  }
}

test "a heading can't be blank, with spaces of any width" {
  widths = (spaces + "\u{200b}\u{2060}\u{feff}").char_list()
  blank = "{each(widths)}{each(widths)}"
  expect Heading.of(blank) is none
  expect parse_line("add {blank}: 4") fails :bad_heading
}

test "a comment after the pages never becomes part of a heading" (
  heading: Heading,
  first: Page,
  others: List<Page>,
  remark: Text,
  page: Page,
) {
  gap = each([""] + spaces.char_list().map(space => "{space}"))
  listed = others.map(other => " {other}").join("")
  expect parse_line("add {heading}:{gap}{first}{listed}{gap}#{remark}: {page}") fails _
}

test "a verse or a time with no pages after it is never split into a heading and a page" (
  heading: Heading,
  chapter: u16,
  verse: Page,
) {
  expect parse_line("add {heading} {chapter}:{verse}") fails _
}

// A slow model of a comment after the pages: a colon, then only digits and spaces with at least one
// digit, and then `#`. It shares no code with the parser, so that one slip can't change both.
fn holds_a_comment(heading: Str) -> Bool {
  chars = heading.char_list()
  for colon in 0..chars.size {
    for hash in colon + 1..chars.size {
      between = chars[colon + 1..hash]
      if chars[colon] == ':'
          and chars[hash] == '#'
          and between.all(char => char is '0'..='9' or spaces.contains("{char}"))
          and between.any(char => char is '0'..='9') {
        return true
      }
    }
  }

  false
}

// Every text of up to five of these, where U+0663 is a digit, but not one of 0 to 9.
fn short_texts() -> List<Text> {
  var texts: List<Text> = [""]
  for _ in 0..5 {
    texts =
      [""] + texts.flat_map(text => ":#7 \u{a0}a\u{663}".char_list().map(char => "{text}{char}"))
  }

  texts
}

test "just the two kinds of slip are refused, and any other heading means what it says" {
  gap = each("", " ")
  for name in short_texts() {
    heading = Heading.of(unicode.trim(name)) else continue
    line = "add {name}:{gap}9"
    if holds_a_comment(heading) or (name.ends_with("7") and gap == "") {
      expect parse_line(line) fails _
    } else {
      expect parse_line(line) == addition(heading, [9])
    }
  }
}

fn expect_read_as_for_add(rest: Str) {
  statement = parse_line("add {rest}") catch mistake {
    _ = parse_line("remove {rest}") catch found {
      expect found
        == if mistake is :inline_comment(:add) { Mistake.inline_comment(:remove) } else { mistake }
      return
    }

    panic("only `add` refused it")
  }

  some(:change(:add(heading, named))) = statement else panic("it's an `add` line")
  expect parse_line("remove {rest}") == removal(heading, named)
}

test "a `remove` line is read just as an `add` line is" (name: Text, numbers: List<Int>) {
  expect_read_as_for_add("{name}:{numbers.map(number => " {number}").join("")}")
}

test "a `remove` line is refused for just the slips that an `add` line is" {
  gap = each("", " ")
  for name in short_texts() { expect_read_as_for_add("{name}:{gap}9") }
}
