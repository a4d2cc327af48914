// `begin`, `begin after N` and `end`, which keep a batch from being saved in part or twice.
import server/scenarios { run_command }
import ../model { Edit, Model }
import ./helpers {
  cut_short, expect_lookups, files_in_book, printed, refused, refused_at, with_index,
}

test "half a reflow isn't confirmed" with scenarios {
  with_index(() => {
    _ = run_command("book add whales 12 41 90")
    for half in ["begin\ndelete 40-58\nadd whales: 41", "begin\ndelete 40-58\n", "begin"] {
      expect run_command("book apply", input: half) == refused(cut_short)
      expect run_command("book lookup whales") == printed("12\n41\n90\n")
    }

    whole = "begin\ndelete 40-58\nadd whales: 412\nend"
    expect run_command("book apply", input: whole) == printed("generation 2\n")
    expect run_command("book lookup whales") == printed("12\n90\n412\n")
  })
}

test "a batch with `begin` and one without add up, and those refused between them leave no trace"
    with scenarios {
  with_index(() => {
    first = "# Chapter 3\nbegin\nadd whales: 12 41 90\nadd krill:45\n\nadd Genesis 1:3: 7\n"
      + "add Space: 1999: 9\nadd Beethoven: Symphony #5: 8\n  end\r\n# Checked.\n"
    expect run_command("book apply", input: first) == printed("generation 1\n")

    for (input, words) in [
      ("begin\ndelete 40-58\nadd whales: 4", "cut short"),
      ("begin\ndelete 12\nend\nadd whales: 13\n", "line 4"),
      ("delete 90\nadd whales: 42 # was: 40\n", "line 2"),
      ("add Genesis 1:3\n", "line 1"),
    ] {
      outcome = run_command("book apply", input: input)
      expect outcome.exit_code == 2 and outcome.stdout == "" and outcome.stderr.contains(words)
    }

    expect run_command("book apply", input: "add whales: 44") == printed("generation 2\n")
    expect run_command("book lookup whales") == printed("12\n41\n44\n90\n")
  })
}

// What stands before each line of a batch, and what ends the line.
table Layout | before: Str       | ending: Str {
  plain      | ""                | "\n"
  spaced     | "\r\n \t"         | " \r\n"
  commented  | "# end of Ægir\n" | "\n"
}

test "a batch with `begin` is saved whole or not at all, at whatever byte it's cut off" (
  edits: model.FewEdits,
  layout: Layout,
) with scenarios {
  lines = model.without_clashes(edits)
    .map(step => "{layout.before}{model.line_of(step)}{layout.ending}")
    .join("")
  is_guarded = edits.any(step => step is :move(..))
  opening = if is_guarded { "begin after 1" } else { "begin" }
  whole = "{layout.before}{opening}{layout.ending}{lines}{layout.before}end"
  input = "{whole}{layout.ending}{layout.before}"

  with_index(() => {
    var expected = Model.new()
    expected.apply([Edit.add(:whales, 1), Edit.add(:whales, 6), Edit.add(:whales, 12)])
    _ = run_command("book add whales 1 6 12")

    for size in 0..=input.size {
      arrived = input.bytes[..size]
      outcome = run_command("book apply", input: arrived)

      // Half a character is a mistake in its line, even in a comment after `end`.
      if size < whole.size or arrived.utf8() is none {
        expect outcome.exit_code == 2 and outcome.stdout == ""
      } else if is_guarded and size > whole.size {
        expect outcome == refused_at(2, after: 1)
      } else {
        expected.apply(edits)
        expect outcome == printed("generation {expected.generation}\n")
      }

      if size >= whole.size - 1 { expect_lookups(expected) }
    }
  })
}

test "a batch with `begin after` is saved only at that generation" with scenarios {
  with_index(() => {
    first = "begin after 0\nadd whales: 41\nend\n"
    second = "begin after 1\ndelete 41\nadd whales: 42\nend\n"
    expect run_command("book apply", input: second) == refused_at(0, after: 1)
    expect run_command("book apply", input: first) == printed("generation 1\n")
    expect run_command("book apply", input: second) == printed("generation 2\n")

    // A merge doesn't take the generation back, even if it leaves no locator.
    _ = run_command("book delete 42")
    _ = run_command("book merge")
    expect run_command("book apply", input: first) == refused_at(3, after: 0)
    expect run_command("book apply", input: second) == refused_at(3, after: 1)
    expect run_command("book list") == printed("# generation 3\n")
    expect files_in_book().size == 2
  })
}

test "a mistake, or being cut short, is reported before a wrong generation" with scenarios {
  with_index(() => {
    expect run_command("book apply", input: "begin after 7\ndelete 1\n") == refused(cut_short)
    expect run_command("book apply", input: "begin after 7\nend\n")
      == refused("the batch has no changes")
    expect run_command("book apply", input: "begin after 7\ndelete 1\nend\ndelete 2\n")
      == refused("line 4: a change can't come after `end`")
  })
}

test "a move needs `begin after`, and the first mistake is the one that's reported" with scenarios {
  with_index(() => {
    for opening in ["begin", "delete 9", "# begin after 0"] {
      expect run_command("book apply", input: "{opening}\nmove 1 to 2\nend\n") == refused(
        "line 2: a batch with a move has to open with `begin after N` and close with `end`, where "
          + "N is the generation that `list` prints"
      )
    }

    clash = "begin after 7\nmove 5-6 to 1\nmove 9 to 1\nmove 1-8 to 1\nmove 9 to 1\nadd whal"
    expect run_command("book apply", input: clash)
      == refused("line 4: this move's range shares a page with an earlier move's")
    expect run_command("book move 1 to 2").exit_code == 2
    expect run_command("book list") == printed("# generation 0\n")
  })
}

test "a misplaced `begin`, `end` or change is reported with its line" with scenarios {
  with_index(() => {
    expect run_command("book apply", input: "delete 12\nbegin\nend\n")
      == refused("line 2: `begin` can only come once, before the first change")
    expect run_command("book apply", input: "delete 12\n\nend\n")
      == refused("line 3: `end` has no `begin` to close")
    expect run_command("book apply", input: "begin\ndelete 12\nend\nadd whales: 13\n")
      == refused("line 4: a change can't come after `end`")
    expect run_command("book apply", input: "begin\ndelete 12\nadd whal") == refused(
      "line 3: expected a colon and then page numbers from 1 up, with spaces between them"
    )
  })
}

table LineKind | text: Str {
  begin        | "begin"
  begin_after  | "begin after 0"
  end          | "end"
  change       | "add whales: 7"
  comment      | "# begin"
}

fn has_begin(kinds: [LineKind]) -> Bool { kinds.has(:begin) or kinds.has(:begin_after) }

// A model of where a line may stand, given the lines above it. It shares no code with `Draft`.
fn is_misplaced(kind: LineKind, above: [LineKind]) -> Bool {
  match kind {
    :begin | :begin_after => above.has(:change) or has_begin(above)
    :end => not has_begin(above) or above.has(:end)
    :change => above.has(:end)
    :comment => false
  }
}

test "every order of `begin`, `end`, changes and comments gets the right answer" with scenarios {
  first = each(LineKind.all)
  with_index(() => {
    var generation = 0
    count = LineKind.all.size
    for choice in 0..count.pow(3) {
      kinds = [first] + [0, 1, 2].map(place => LineKind.all[choice / count.pow(place) % count])
      outcome = run_command("book apply", input: kinds.map(kind => "{kind.text}\n").join(""))
      if [0, 1, 2, 3].find_where(at => is_misplaced(kinds[at], kinds[..at])) is some(at) {
        expect outcome.exit_code == 2 and outcome.stdout == ""
        expect outcome.stderr.starts_with("locators: line {at + 1}: ")
      } else if has_begin(kinds) and not kinds.has(:end) {
        expect outcome == refused(cut_short)
      } else if not kinds.has(:change) {
        expect outcome == refused("the batch has no changes")
      } else if kinds.has(:begin_after) and generation != 0 {
        expect outcome == refused_at(generation, after: 0)
      } else {
        generation += 1
        expect outcome == printed("generation {generation}\n")
      }
    }

    expect run_command("book lookup whales") == printed(if generation > 0 { "7\n" } else { "" })
    expect run_command("book delete 1") == printed("generation {generation + 1}\n")
  })
}
