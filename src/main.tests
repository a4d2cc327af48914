// These tests run the real command on a simulated machine.
import server/scenarios { CommandResult, run_command, write_file }
import ./model { Edit, Model, Topic }
import ./scenes/helpers {
  Unseen, cut_short, failed, files_in_book, printed, refused, refused_at, with_index,
}

test "pages come back in order, once each" with scenarios {
  with_index(() => {
    expect run_command("book add whales 100 9 9") == printed("generation 1\n")
    expect run_command("book add Whales 5") == printed("generation 2\n")
    expect run_command("book add whales 41 100") == printed("generation 3\n")
    expect run_command("book lookup whales") == printed("9\n41\n100\n")
    expect run_command("book lookup squid") == printed("")
  })
}

test "a reflow removes older locators, and spares those entered with it or after it"
    with scenarios {
  with_index(() => {
    _ = run_command("book apply", input: "add whales: 12 41 42 43 90\r\nadd Ahab: 58 59")
    lines = "add whales: 41\n\n# Chapter 3\ndelete 40-58\nadd whales: 42\n"
    expect run_command("book apply", input: lines) == printed("generation 2\n")
    _ = run_command("book add whales 44")
    expect run_command("book lookup whales") == printed("12\n41\n42\n44\n90\n")
    expect run_command("book lookup Ahab") == printed("59\n")

    expect run_command("book delete 42-90") == printed("generation 4\n")
    expect run_command("book lookup whales") == printed("12\n41\n")
  })
}

test "a batch with a mistake, or with no changes, saves nothing" with scenarios {
  with_index(() => {
    message = "line 3: expected a page or a rising range of pages, such as 40-58"
    expect run_command("book apply", input: "add whales: 1\n\ndelete 9-2\n") == refused(message)
    expect run_command("book apply", input: "# Nothing yet.\n")
      == refused("the batch has no changes")
    expect run_command("book delete 9-2").exit_code == 2

    expect run_command("book lookup whales") == printed("")
    expect run_command("book delete 1") == printed("generation 1\n")
  })
}

test "a reflow isn't confirmed without the replacements that follow a comment" with scenarios {
  with_index(() => {
    _ = run_command("book add whales 12 41")
    message = "line 2: a line has to end with LF or CR LF, and have no other line break"
    expect run_command("book apply", input: "delete 40-58\n# Chapter 3\radd whales: 44\r")
      == refused(message)
    expect run_command("book lookup whales") == printed("12\n41\n")
  })
}

test "half a reflow isn't confirmed" with scenarios {
  with_index(() => {
    _ = run_command("book add whales 12 41 90")
    for half in ["begin\ndelete 40-58\nadd whales: 41", "begin\ndelete 40-58\n", "begin"] {
      expect run_command("book apply", input: half) == refused(cut_short)
      expect run_command("book lookup whales") == printed("12\n41\n90\n")
    }

    whole = "begin\ndelete 40-58\nadd whales: 412\nend"
    expect run_command("book apply", input: whole) == printed("generation 2\n")
    expect run_command("book lookup whales") == printed("12\n90\n412\n")
  })
}

test "a misplaced `begin`, `end` or change is reported with its line" with scenarios {
  with_index(() => {
    expect run_command("book apply", input: "delete 12\nbegin\nend\n")
      == refused("line 2: `begin` can only come once, before the first change")
    expect run_command("book apply", input: "delete 12\n\nend\n")
      == refused("line 3: `end` has no `begin` to close")
    expect run_command("book apply", input: "begin\ndelete 12\nend\nadd whales: 13\n")
      == refused("line 4: a change can't come after `end`")
    expect run_command("book apply", input: "begin\ndelete 12\nadd whal") == refused(
      "line 3: expected a colon and then page numbers from 1 up, with spaces between them"
    )
  })
}

test "a batch with `begin after` is saved only at that generation" with scenarios {
  with_index(() => {
    first = "begin after 0\nadd whales: 41\nend\n"
    second = "begin after 1\ndelete 41\nadd whales: 42\nend\n"
    expect run_command("book apply", input: second) == refused_at(0, after: 1)
    expect run_command("book apply", input: first) == printed("generation 1\n")
    expect run_command("book apply", input: second) == printed("generation 2\n")

    // A merge doesn't take the generation back, even if it leaves no locator.
    _ = run_command("book delete 42")
    _ = run_command("book merge")
    expect run_command("book apply", input: first) == refused_at(3, after: 0)
    expect run_command("book apply", input: second) == refused_at(3, after: 1)
    expect run_command("book list") == printed("# generation 3\n")
    expect files_in_book().size == 2
  })
}

test "a mistake, or being cut short, is reported before a wrong generation" with scenarios {
  with_index(() => {
    expect run_command("book apply", input: "begin after 7\ndelete 1\n") == refused(cut_short)
    expect run_command("book apply", input: "begin after 7\nend\n")
      == refused("the batch has no changes")
    expect run_command("book apply", input: "begin after 7\ndelete 1\nend\ndelete 2\n")
      == refused("line 4: a change can't come after `end`")
  })
}

test "a whole reflow is listed, entered once, and followed by another" with scenarios {
  with_index(() => {
    entries = "begin after 0\nadd whales: 12 41 58 59 90\nadd krill: 45 60 400 401\n"
      + "add Zooplankton: 39 61\nadd baleen: 40\nadd Whales: 59\nend\n"
    expect run_command("book apply", input: entries) == printed("generation 1\n")
    expect run_command("book list 40-58")
      == printed("# generation 1\nadd baleen: 40\nadd krill: 45\nadd whales: 41 58\n")

    growth = "begin after 1\nadd whales: 41 60\nmove 59-400 to 61\ndelete 40-58\nend\n"
    expect run_command("book apply", input: growth) == printed("generation 2\n")
    expect run_command("book apply", input: growth) == refused_at(2, after: 1)
    expect run_command("book apply", input: "begin after 2\nmove 10-20 to 30\nmove 20 to 5\nend\n")
      == refused("line 3: this move's range shares a page with an earlier move's")

    swap = "begin after 2\nmove 12 to 39\nmove 39 to 12\nmove 61-63 to 60\ndelete 62\nend\n"
    expect run_command("book apply", input: swap) == printed("generation 3\n")
    expect run_command("book list") == printed(
      "# generation 3\nadd krill: 401 402\nadd Whales: 60\nadd whales: 39 41 60 92\n"
        + "add Zooplankton: 12 62\n"
    )
  })
}

test "a move needs `begin after`, and the first mistake is the one that's reported" with scenarios {
  with_index(() => {
    for opening in ["begin", "delete 9", "# begin after 0"] {
      expect run_command("book apply", input: "{opening}\nmove 1 to 2\nend\n") == refused(
        "line 2: a batch with a move has to open with `begin after N` and close with `end`, where "
          + "N is the generation that `list` prints"
      )
    }

    clash = "begin after 7\nmove 5-6 to 1\nmove 9 to 1\nmove 1-8 to 1\nmove 9 to 1\nadd whal"
    expect run_command("book apply", input: clash)
      == refused("line 4: this move's range shares a page with an earlier move's")
    expect run_command("book move 1 to 2").exit_code == 2
    expect run_command("book list") == printed("# generation 0\n")
  })
}

test "a move that finds nothing, or goes nowhere, uses a generation" with scenarios {
  with_index(() => {
    expect run_command("book apply", input: "begin after 0\nmove 1-9 to 5\nend\n")
      == printed("generation 1\n")
    _ = run_command("book add whales 5")
    expect run_command("book apply", input: "begin after 2\nmove 1-9 to 1\nend\n")
      == printed("generation 3\n")
    expect run_command("book list") == printed("# generation 3\nadd whales: 5\n")
  })
}

test "a mistaken page is taken from one heading, and a spelling is mended" with scenarios {
  with_index(() => {
    entries = "add whales: 12 41 90\nadd krill: 41 45\nadd Melvile, Herman: 3 41\n"
      + "add Genesis 1:3: 7 41\n"
    expect run_command("book apply", input: entries) == printed("generation 1\n")
    expect run_command("book remove whales 77 41") == printed("generation 2\n")
    expect run_command("book lookup whales") == printed("12\n90\n")

    slip = run_command("book apply", input: "remove krill: 45\nremove Genesis 1:3\n")
    expect slip.exit_code == 2 and slip.stdout == "" and slip.stderr.contains("line 2")

    mend = "begin\nremove Melvile, Herman: 3 41\nadd Melville, Herman: 3 41\n"
      + "remove Genesis 1:3: 7 7\nend\n"
    expect run_command("book apply", input: mend) == printed("generation 3\n")
    expect run_command("book apply", input: "remove Whales: 12\n") == printed("generation 4\n")
    no_pages = run_command("book remove whales")
    expect no_pages.exit_code == 2 and no_pages.stdout == ""
    expect run_command("book list") == printed(
      "# generation 4\nadd Genesis 1:3: 41\nadd krill: 41 45\nadd Melville, Herman: 3 41\n"
        + "add whales: 12 90\n"
    )

    expect run_command("book add whales 41") == printed("generation 5\n")
    expect run_command("book lookup whales") == printed("12\n41\n90\n")
  })
}

test "a removal needs no `begin`, and can be mixed with a reflow" with scenarios {
  with_index(() => {
    _ = run_command("book apply", input: "add whales: 12 41 43 60\nadd krill: 12 41 60\n")
    expect run_command("book apply", input: "remove krill: 12") == printed("generation 2\n")

    mixed = "begin after 2\nadd krill: 60\nmove 41 to 43\nremove whales: 43 60\n"
      + "remove krill: 41 60\nend\n"
    expect run_command("book apply", input: mixed) == printed("generation 3\n")
    expect run_command("book list") == printed("# generation 3\nadd krill: 60\nadd whales: 12 43\n")
  })
}

test "a comment after a removal's pages is refused, and points to the `remove` command"
    with scenarios {
  with_index(() => {
    expect run_command("book apply", input: "delete 90\nremove whales: 41 # was: 40\n") == refused(
      "line 2: put a comment on a line of its own, or if the `#` is part of the heading, use the "
        + "`remove` command"
    )
    expect run_command("book list") == printed("# generation 0\n")
  })
}

type FewEdits = List<Edit> where 1 <= it.size <= 4

// What stands before each line of a batch, and what ends the line.
table Layout | before: Str       | ending: Str {
  plain      | ""                | "\n"
  spaced     | "\r\n \t"         | " \r\n"
  commented  | "# end of Ægir\n" | "\n"
}

fn line_of(step: Edit) -> Text {
  match step {
    :add(topic, page) => "add {topic.heading}: {page}"
    :remove(topic, a, b) => "remove {topic.heading}: {a} {b}"
    :delete(a, b) => "delete {min(a, b)}-{max(a, b)}"
    :move(a, b, to) => "move {min(a, b)}-{max(a, b)} to {to}"
  }
}

fn expect_lookups(expected: Model) {
  for topic in Topic.all {
    listed = expected.lookup(topic).map(page => "{page}\n").join("")
    expect run_command("book lookup '{topic.heading}'") == printed(listed)
  }
}

test "a batch with `begin` is saved whole or not at all, at whatever byte it's cut off" (
  edits: FewEdits,
  layout: Layout,
) with scenarios {
  lines = model.without_clashes(edits)
    .map(step => "{layout.before}{line_of(step)}{layout.ending}")
    .join("")
  is_guarded = edits.any(step => step is :move(..))
  opening = if is_guarded { "begin after 1" } else { "begin" }
  whole = "{layout.before}{opening}{layout.ending}{lines}{layout.before}end"
  input = "{whole}{layout.ending}{layout.before}"

  with_index(() => {
    var expected = Model.new()
    expected.apply([Edit.add(:whales, 1), Edit.add(:whales, 6), Edit.add(:whales, 12)])
    _ = run_command("book add whales 1 6 12")

    for size in 0..=input.size {
      arrived = input.bytes[..size]
      outcome = run_command("book apply", input: arrived)

      // Half a character is a mistake in its line, even in a comment after `end`.
      if size < whole.size or arrived.utf8() is none {
        expect outcome.exit_code == 2 and outcome.stdout == ""
      } else if is_guarded and size > whole.size {
        expect outcome == refused_at(2, after: 1)
      } else {
        expected.apply(edits)
        expect outcome == printed("generation {expected.generation}\n")
      }

      if size >= whole.size - 1 { expect_lookups(expected) }
    }
  })
}

// A terminal counts every byte, even those that a batch ignores.
test "a line of any kind is refused just if it's long enough for a terminal to have cut it"
    with scenarios {
  (above, start, below) = each(
    ("", "add Ægir: 7", "\n"),
    ("", "\u{feff}add Ægir: 7", "\n"),
    ("", "begin", "\nadd Ægir: 7\nend\n"),
    ("add Ægir: 7\n", "remove krill: 7", "\n"),
    ("add Ægir: 7\n", "# Chapter 3", "\n"),
    ("add Ægir: 7\n", "", "\n"),
    ("begin\nadd Ægir: 7\n", "end", ""),
  )
  (size, has_terminal) = (each(4094, 4095, 4096, 70_000), each(true, false))
  input = "{above}{start}{" ".repeat(size - start.size)}{below}"

  with_index(() => {
    outcome = run_command("book apply", input: input, has_terminal: has_terminal)
    if has_terminal and size >= 4095 {
      expect outcome == refused(
        "line {above.count("\n") + 1}: a terminal may cut a line of 4,095 bytes or more, so put "
          + "the batch in a file, and use `apply < FILE`"
      )
      expect run_command("book list") == printed("# generation 0\n")
    } else {
      expect outcome == printed("generation 1\n")
      expect run_command("book list") == printed("# generation 1\nadd Ægir: 7\n")
    }
  })
}

test "a byte-order mark is dropped only at the start of a batch" with scenarios {
  with_index(() => {
    outcome = run_command("book apply", input: "\u{feff}delete 1\n\u{feff}delete 2\n")
    expect outcome.exit_code == 2 and outcome.stderr.starts_with("locators: line 2: expected")
  })
}

type FewBatches = List<(FewEdits, Bool)> where it.size <= 10

test "list and lookups agree with the model, through moves, removals and merges" (
  batches: FewBatches,
) with scenarios {
  with_index(() => {
    var expected = Model.new()
    for (edits, then_merge) in batches {
      lines = edits.map(step => "{line_of(step)}\n").join("")
      outcome = run_command("book apply", input: "begin after {expected.generation}\n{lines}end\n")
      if model.without_clashes(edits) == edits {
        expected.apply(edits)
        expect outcome == printed("generation {expected.generation}\n")
      } else {
        expect outcome.exit_code == 2 and outcome.stderr.contains("shares a page")
      }

      if then_merge { expect run_command("book merge") == CommandResult {} }

      var listed = "# generation {expected.generation}\n"
      for topic in [Topic.ahab, Topic.whales, Topic.baleen] {
        numbers = expected.lookup(topic).map(page => " {page}").join("")
        if numbers != "" { listed.add("add {topic.heading}:{numbers}\n") }
      }

      expect run_command("book list") == printed(listed)
    }

    expect_lookups(expected)
  })
}

table LineKind | text: Str {
  begin        | "begin"
  begin_after  | "begin after 0"
  end          | "end"
  change       | "add whales: 7"
  comment      | "# begin"
}

fn has_begin(kinds: [LineKind]) -> Bool { kinds.has(:begin) or kinds.has(:begin_after) }

// A model of where a line may stand, given the lines above it. It shares no code with `Draft`.
fn is_misplaced(kind: LineKind, above: [LineKind]) -> Bool {
  match kind {
    :begin | :begin_after => above.has(:change) or has_begin(above)
    :end => not has_begin(above) or above.has(:end)
    :change => above.has(:end)
    :comment => false
  }
}

test "every order of `begin`, `end`, changes and comments gets the right answer" with scenarios {
  first = each(LineKind.all)
  with_index(() => {
    var generation = 0
    count = LineKind.all.size
    for choice in 0..count.pow(3) {
      kinds = [first] + [0, 1, 2].map(place => LineKind.all[choice / count.pow(place) % count])
      outcome = run_command("book apply", input: kinds.map(kind => "{kind.text}\n").join(""))
      if [0, 1, 2, 3].find_where(at => is_misplaced(kinds[at], kinds[..at])) is some(at) {
        expect outcome.exit_code == 2 and outcome.stdout == ""
        expect outcome.stderr.starts_with("locators: line {at + 1}: ")
      } else if has_begin(kinds) and not kinds.has(:end) {
        expect outcome == refused(cut_short)
      } else if not kinds.has(:change) {
        expect outcome == refused("the batch has no changes")
      } else if kinds.has(:begin_after) and generation != 0 {
        expect outcome == refused_at(generation, after: 0)
      } else {
        generation += 1
        expect outcome == printed("generation {generation}\n")
      }
    }

    expect run_command("book lookup whales") == printed(if generation > 0 { "7\n" } else { "" })
    expect run_command("book delete 1") == printed("generation {generation + 1}\n")
  })
}

test "locators aren't filed under a heading that took in a comment or half a verse" with scenarios {
  with_index(() => {
    _ = run_command("book add whales 90")
    expect run_command("book apply", input: "delete 90\nadd whales: 41 # was: 40\n") == refused(
      "line 2: put a comment on a line of its own, or if the `#` is part of the heading, use the "
        + "`add` command"
    )
    expect run_command("book apply", input: "add Genesis 1:3\n") == refused(
      "line 1: the last colon is between two digits, so put a space after it, or if it's part of "
        + "the heading, end the line with `: PAGE...`"
    )

    expect run_command("book lookup whales") == printed("90\n")
    expect run_command("book lookup 'whales: 41 # was'") == printed("")
    expect run_command("book lookup 'Genesis 1'") == printed("")
    expect run_command("book apply", input: "add Genesis 1:3: 7\n") == printed("generation 2\n")
  })
}

test "the command line takes a heading that a batch's line can't have" with scenarios {
  with_index(() => {
    expect run_command("book add 'Opus: 59 #1' 40") == printed("generation 1\n")
    expect run_command("book lookup 'Opus: 59 #1'") == printed("40\n")
    expect run_command("book list") == printed("# generation 1\nadd Opus: 59 #1: 40\n")
    _ = run_command("book apply", input: "begin after 1\nmove 40 to 42\nend\n")
    expect run_command("book lookup 'Opus: 59 #1'") == printed("42\n")
    expect run_command("book remove 'Opus: 59 #1' 42") == printed("generation 3\n")
    expect run_command("book list") == printed("# generation 3\n")
  })
}

test "a batch with `begin` and one without add up, and those refused between them leave no trace"
    with scenarios {
  with_index(() => {
    first = "# Chapter 3\nbegin\nadd whales: 12 41 90\nadd krill:45\n\nadd Genesis 1:3: 7\n"
      + "add Space: 1999: 9\nadd Beethoven: Symphony #5: 8\n  end\r\n# Checked.\n"
    expect run_command("book apply", input: first) == printed("generation 1\n")

    for (input, words) in [
      ("begin\ndelete 40-58\nadd whales: 4", "cut short"),
      ("begin\ndelete 12\nend\nadd whales: 13\n", "line 4"),
      ("delete 90\nadd whales: 42 # was: 40\n", "line 2"),
      ("add Genesis 1:3\n", "line 1"),
    ] {
      outcome = run_command("book apply", input: input)
      expect outcome.exit_code == 2 and outcome.stdout == "" and outcome.stderr.contains(words)
    }

    expect run_command("book apply", input: "add whales: 44") == printed("generation 2\n")
    expect run_command("book lookup whales") == printed("12\n41\n44\n90\n")
  })
}

test "list gives the generation, and the locators that are left on its pages" with scenarios {
  with_index(() => {
    expect run_command("book list") == printed("# generation 0\n")
    _ = run_command("book apply", input: "add whales: 90 41 12\nadd krill: 45\nadd Zoo: 58 59\n")
    _ = run_command("book apply", input: "delete 41-45\nadd whales: 42 9223372036854775807\n")

    expect run_command("book list")
      == printed("# generation 2\nadd whales: 12 42 90 9223372036854775807\nadd Zoo: 58 59\n")
    expect run_command("book list 40-58")
      == printed("# generation 2\nadd whales: 42\nadd Zoo: 58\n")
    expect run_command("book list 59") == printed("# generation 2\nadd Zoo: 59\n")
    expect run_command("book list 45") == printed("# generation 2\n")
  })
}

test "list refuses a bad range as delete does" with scenarios {
  with_index(() => {
    for wrong in ["58-40", "140-58", "40-", "-58", "0", "xii", "''", "'40 58'"] {
      outcome = run_command("book list {wrong}")
      expect outcome.exit_code == 2 and outcome == run_command("book delete {wrong}")
    }
  })
}

test "init keeps an index that's already there" with scenarios {
  with_index(() => {
    _ = run_command("book add whales 7")
    expect run_command("book init") == CommandResult {}
    expect run_command("book lookup whales") == printed("7\n")
  })
}

test "a wrong command line saves nothing" with scenarios {
  command = each("add", "remove")
  with_index(() => {
    for wrong in [
      "whales", "whales 0", "whales 3 x", "whales 3-4", "'' 3", "' whales' 3", "'whales ' 3",
    ] {
      expect run_command("book {command} {wrong}").exit_code == 2
    }

    expect run_command("book add whales 3") == printed("generation 1\n")
  })
}

test "wherever a page is entered, it's taken just if it's all digits and at least 1"
    with scenarios {
  word =
    "{each("", "+", "-", "0", "0x")}{each("0", "7", "\u{663}")}{each("", "+", "_0", ".0", "e1")}"
  with_index(() => {
    _ = run_command("book add whales 7 41")
    commands = [
      "add -- whales", "add krill 41", "remove -- whales", "remove whales", "delete --", "list --",
    ]
    lines = ["add whales:", "remove whales:", "delete"]
    outcomes = commands.map(command => run_command("book {command} {word}"))
      + lines.map(line => run_command("book apply", input: "{line} {word}"))

    if word is "7" | "07" {
      for outcome in outcomes { expect outcome.exit_code == 0 }
    } else {
      for outcome in outcomes { expect outcome.exit_code == 2 and outcome.stdout == "" }
      expect run_command("book list") == printed("# generation 1\nadd whales: 7 41\n")
    }
  })
}

test "a lookup of what can't be a heading is refused, and isn't taken for an unknown one"
    with scenarios {
  wrong = each("", " whales", "whales ", "wha\tles")
  with_index(() => {
    message = "a heading is printable text, with no space at either end"
    expect run_command("book lookup '{wrong}'") == refused(message)
  })
}

test "headings are compared byte for byte" with scenarios {
  with_index(() => {
    _ = run_command("book apply", input: "add caf\u{e9}: 1\nadd cafe\u{301}: 2\nadd -ism: 3\n")
    expect run_command("book lookup caf\u{e9}") == printed("1\n")
    expect run_command("book lookup cafe\u{301}") == printed("2\n")
    expect run_command("book lookup caf") == printed("")
    expect run_command("book lookup -- -ism") == printed("3\n")
  })
}

// A word processor that's set to French puts a no-break space before each colon.
test "a no-break space isn't part of the heading beside it, or a heading by itself" with scenarios {
  with_index(() => {
    _ = run_command("book apply", input: "add baleines\u{a0}: 41\n")
    expect run_command("book lookup baleines") == printed("41\n")
    expect run_command("book add 'baleines\u{a0}' 42").exit_code == 2
    expect run_command("book lookup 'baleines\u{a0}'").exit_code == 2
    expect run_command("book add '\u{a0}' 42").exit_code == 2
  })
}

test "a heading with a soft hyphen or a zero-width space isn't added, but one with a joiner is"
    with scenarios {
  with_index(() => {
    expect run_command("book apply", input: "add whales: 2 41\nadd Auf\u{200c}lage: 7\n")
      == printed("generation 1\n")

    in_batch = run_command("book apply", input: "begin\ndelete 41\nadd wha\u{ad}les: 43\nend\n")
    expect in_batch.exit_code == 2 and in_batch.stdout == "" and in_batch.stderr.contains("line 3")
    alone = run_command("book add whales\u{200b} 44")
    expect alone.exit_code == 2 and alone.stdout == "" and alone.stderr.contains("U+200B")

    expect run_command("book apply", input: "remove wha\u{ad}les: 41\n")
      == printed("generation 2\n")
    expect run_command("book list")
      == printed("# generation 2\nadd Auf\u{200c}lage: 7\nadd whales: 2 41\n")
  })
}

test "both forms of `add` give the code of a heading's first invisible character" with scenarios {
  first = each(Unseen.all)
  heading = "{first.heading}{each("", "\u{2060}s\u{ad}")}"
  message = "the heading has the invisible character {first.code}, so type it again without that"
  with_index(() => {
    expect run_command("book add '{heading}' 1") == refused(message)
    expect run_command("book apply", input: "delete 1\nadd {heading}: 1\ndelete 9-2\n")
      == refused("line 2: {message}")
    expect run_command("book apply", input: "begin\ndelete 1\nend\nadd {heading}: 1\n")
      == refused("line 4: a change can't come after `end`")
    expect run_command("book list") == printed("# generation 0\n")
  })
}

test "the neighbors of those characters are added, and a comment may have any of them"
    with scenarios {
  heading = "a\u{ac}\u{ae}\u{200a}\u{200c}\u{200d}\u{205f}\u{2061}\u{fe0f}\u{fefc}b"
  with_index(() => {
    expect run_command("book add '{heading}' 1") == printed("generation 1\n")
    _ = run_command("book apply", input: "# {each(Unseen.all).heading}\nadd {heading}: 2\n")
    expect run_command("book list") == printed("# generation 2\nadd {heading}: 1 2\n")
  })
}

test "a folder with no index isn't taken for an empty one" with scenarios {
  with_index(() => {
    write_file("letters/to-ahab", "")
    expect run_command("letters lookup whales") == failed(`"letters" has no index (init makes one)`)
    expect run_command("letters list") == failed(`"letters" has no index (init makes one)`)
    expect run_command("boko add whales 1")
      == failed(`the batch isn't confirmed: "boko": no such file or folder`)
  })
}
