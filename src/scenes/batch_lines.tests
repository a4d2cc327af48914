// How a batch's input is split into lines, and how a mistake in one is reported.
import server/scenarios { run_command }
import ./helpers { printed, refused, with_index }

test "a batch with a mistake, or with no changes, saves nothing" with scenarios {
  with_index(() => {
    message = "line 3: expected a page or a rising range of pages, such as 40-58"
    expect run_command("book apply", input: "add whales: 1\n\ndelete 9-2\n") == refused(message)
    expect run_command("book apply", input: "# Nothing yet.\n")
      == refused("the batch has no changes")
    expect run_command("book delete 9-2").exit_code == 2

    expect run_command("book lookup whales") == printed("")
    expect run_command("book delete 1") == printed("generation 1\n")
  })
}

test "a reflow isn't confirmed without the replacements that follow a comment" with scenarios {
  with_index(() => {
    _ = run_command("book add whales 12 41")
    message = "line 2: a line has to end with LF or CR LF, and have no other line break"
    expect run_command("book apply", input: "delete 40-58\n# Chapter 3\radd whales: 44\r")
      == refused(message)
    expect run_command("book lookup whales") == printed("12\n41\n")
  })
}

test "a byte-order mark is dropped only at the start of a batch" with scenarios {
  with_index(() => {
    outcome = run_command("book apply", input: "\u{feff}delete 1\n\u{feff}delete 2\n")
    expect outcome.exit_code == 2 and outcome.stderr.starts_with("locators: line 2: expected")
  })
}

// A terminal counts every byte, even those that a batch ignores.
test "a line of any kind is refused just if it's long enough for a terminal to have cut it"
    with scenarios {
  (above, start, below) = each(
    ("", "add Ægir: 7", "\n"),
    ("", "\u{feff}add Ægir: 7", "\n"),
    ("", "begin", "\nadd Ægir: 7\nend\n"),
    ("add Ægir: 7\n", "remove krill: 7", "\n"),
    ("add Ægir: 7\n", "# Chapter 3", "\n"),
    ("add Ægir: 7\n", "", "\n"),
    ("begin\nadd Ægir: 7\n", "end", ""),
  )
  (size, has_terminal) = (each(4094, 4095, 4096, 70_000), each(true, false))
  input = "{above}{start}{" ".repeat(size - start.size)}{below}"

  with_index(() => {
    outcome = run_command("book apply", input: input, has_terminal: has_terminal)
    if has_terminal and size >= 4095 {
      expect outcome == refused(
        "line {above.count("\n") + 1}: a terminal may cut a line of 4,095 bytes or more, so put "
          + "the batch in a file, and use `apply < FILE`"
      )
      expect run_command("book list") == printed("# generation 0\n")
    } else {
      expect outcome == printed("generation 1\n")
      expect run_command("book list") == printed("# generation 1\nadd Ægir: 7\n")
    }
  })
}

test "locators aren't filed under a heading that took in a comment or half a verse" with scenarios {
  with_index(() => {
    _ = run_command("book add whales 90")
    expect run_command("book apply", input: "delete 90\nadd whales: 41 # was: 40\n") == refused(
      "line 2: put a comment on a line of its own, or if the `#` is part of the heading, use the "
        + "`add` command"
    )
    expect run_command("book apply", input: "add Genesis 1:3\n") == refused(
      "line 1: the last colon is between two digits, so put a space after it, or if it's part of "
        + "the heading, end the line with `: PAGE...`"
    )

    expect run_command("book lookup whales") == printed("90\n")
    expect run_command("book lookup 'whales: 41 # was'") == printed("")
    expect run_command("book lookup 'Genesis 1'") == printed("")
    expect run_command("book apply", input: "add Genesis 1:3: 7\n") == printed("generation 2\n")
  })
}

test "a comment after a removal's pages is refused, and points to the `remove` command"
    with scenarios {
  with_index(() => {
    expect run_command("book apply", input: "delete 90\nremove whales: 41 # was: 40\n") == refused(
      "line 2: put a comment on a line of its own, or if the `#` is part of the heading, use the "
        + "`remove` command"
    )
    expect run_command("book list") == printed("# generation 0\n")
  })
}
