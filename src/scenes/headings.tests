// Which headings are the same, and which are refused.
import server/scenarios { run_command }
import ./helpers { Unseen, printed, refused, with_index }

test "headings are compared byte for byte" with scenarios {
  with_index(() => {
    _ = run_command("book apply", input: "add caf\u{e9}: 1\nadd cafe\u{301}: 2\nadd -ism: 3\n")
    expect run_command("book lookup caf\u{e9}") == printed("1\n")
    expect run_command("book lookup cafe\u{301}") == printed("2\n")
    expect run_command("book lookup caf") == printed("")
    expect run_command("book lookup -- -ism") == printed("3\n")
  })
}

test "the command line takes a heading that a batch's line can't have" with scenarios {
  with_index(() => {
    expect run_command("book add 'Opus: 59 #1' 40") == printed("generation 1\n")
    expect run_command("book lookup 'Opus: 59 #1'") == printed("40\n")
    expect run_command("book list") == printed("# generation 1\nadd Opus: 59 #1: 40\n")
    _ = run_command("book apply", input: "begin after 1\nmove 40 to 42\nend\n")
    expect run_command("book lookup 'Opus: 59 #1'") == printed("42\n")
    expect run_command("book remove 'Opus: 59 #1' 42") == printed("generation 3\n")
    expect run_command("book list") == printed("# generation 3\n")
  })
}

test "a lookup of what can't be a heading is refused, and isn't taken for an unknown one"
    with scenarios {
  wrong = each("", " whales", "whales ", "wha\tles")
  with_index(() => {
    message = "a heading is printable text, with no space at either end"
    expect run_command("book lookup '{wrong}'") == refused(message)
  })
}

// A word processor that's set to French puts a no-break space before each colon.
test "a no-break space isn't part of the heading beside it, or a heading by itself" with scenarios {
  with_index(() => {
    _ = run_command("book apply", input: "add baleines\u{a0}: 41\n")
    expect run_command("book lookup baleines") == printed("41\n")
    expect run_command("book add 'baleines\u{a0}' 42").exit_code == 2
    expect run_command("book lookup 'baleines\u{a0}'").exit_code == 2
    expect run_command("book add '\u{a0}' 42").exit_code == 2
  })
}

test "a heading with a soft hyphen or a zero-width space isn't added, but one with a joiner is"
    with scenarios {
  with_index(() => {
    expect run_command("book apply", input: "add whales: 2 41\nadd Auf\u{200c}lage: 7\n")
      == printed("generation 1\n")

    in_batch = run_command("book apply", input: "begin\ndelete 41\nadd wha\u{ad}les: 43\nend\n")
    expect in_batch.exit_code == 2 and in_batch.stdout == "" and in_batch.stderr.contains("line 3")
    alone = run_command("book add whales\u{200b} 44")
    expect alone.exit_code == 2 and alone.stdout == "" and alone.stderr.contains("U+200B")

    expect run_command("book apply", input: "remove wha\u{ad}les: 41\n")
      == printed("generation 2\n")
    expect run_command("book list")
      == printed("# generation 2\nadd Auf\u{200c}lage: 7\nadd whales: 2 41\n")
  })
}

test "both forms of `add` give the code of a heading's first invisible character" with scenarios {
  first = each(Unseen.all)
  heading = "{first.heading}{each("", "\u{2060}s\u{ad}")}"
  message = "the heading has the invisible character {first.code}, so type it again without that"
  with_index(() => {
    expect run_command("book add '{heading}' 1") == refused(message)
    expect run_command("book apply", input: "delete 1\nadd {heading}: 1\ndelete 9-2\n")
      == refused("line 2: {message}")
    expect run_command("book apply", input: "begin\ndelete 1\nend\nadd {heading}: 1\n")
      == refused("line 4: a change can't come after `end`")
    expect run_command("book list") == printed("# generation 0\n")
  })
}

test "the neighbors of those characters are added, and a comment may have any of them"
    with scenarios {
  heading = "a\u{ac}\u{ae}\u{200a}\u{200c}\u{200d}\u{205f}\u{2061}\u{fe0f}\u{fefc}b"
  with_index(() => {
    expect run_command("book add '{heading}' 1") == printed("generation 1\n")
    _ = run_command("book apply", input: "# {each(Unseen.all).heading}\nadd {heading}: 2\n")
    expect run_command("book list") == printed("# generation 2\nadd {heading}: 1 2\n")
  })
}
