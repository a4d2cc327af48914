// What additions, deletions, moves and removals do to the answers.
import server/scenarios { CommandResult, run_command }
import ../model { Model, Topic }
import ./helpers { expect_lookups, printed, refused, refused_at, with_index }

test "pages come back in order, once each" with scenarios {
  with_index(() => {
    expect run_command("book add whales 100 9 9") == printed("generation 1\n")
    expect run_command("book add Whales 5") == printed("generation 2\n")
    expect run_command("book add whales 41 100") == printed("generation 3\n")
    expect run_command("book lookup whales") == printed("9\n41\n100\n")
    expect run_command("book lookup squid") == printed("")
  })
}

test "a reflow removes older locators, and spares those entered with it or after it"
    with scenarios {
  with_index(() => {
    _ = run_command("book apply", input: "add whales: 12 41 42 43 90\r\nadd Ahab: 58 59")
    lines = "add whales: 41\n\n# Chapter 3\ndelete 40-58\nadd whales: 42\n"
    expect run_command("book apply", input: lines) == printed("generation 2\n")
    _ = run_command("book add whales 44")
    expect run_command("book lookup whales") == printed("12\n41\n42\n44\n90\n")
    expect run_command("book lookup Ahab") == printed("59\n")

    expect run_command("book delete 42-90") == printed("generation 4\n")
    expect run_command("book lookup whales") == printed("12\n41\n")
  })
}

test "a whole reflow is listed, entered once, and followed by another" with scenarios {
  with_index(() => {
    entries = "begin after 0\nadd whales: 12 41 58 59 90\nadd krill: 45 60 400 401\n"
      + "add Zooplankton: 39 61\nadd baleen: 40\nadd Whales: 59\nend\n"
    expect run_command("book apply", input: entries) == printed("generation 1\n")
    expect run_command("book list 40-58")
      == printed("# generation 1\nadd baleen: 40\nadd krill: 45\nadd whales: 41 58\n")

    growth = "begin after 1\nadd whales: 41 60\nmove 59-400 to 61\ndelete 40-58\nend\n"
    expect run_command("book apply", input: growth) == printed("generation 2\n")
    expect run_command("book apply", input: growth) == refused_at(2, after: 1)
    expect run_command("book apply", input: "begin after 2\nmove 10-20 to 30\nmove 20 to 5\nend\n")
      == refused("line 3: this move's range shares a page with an earlier move's")

    swap = "begin after 2\nmove 12 to 39\nmove 39 to 12\nmove 61-63 to 60\ndelete 62\nend\n"
    expect run_command("book apply", input: swap) == printed("generation 3\n")
    expect run_command("book list") == printed(
      "# generation 3\nadd krill: 401 402\nadd Whales: 60\nadd whales: 39 41 60 92\n"
        + "add Zooplankton: 12 62\n"
    )
  })
}

test "a move that finds nothing, or goes nowhere, uses a generation" with scenarios {
  with_index(() => {
    expect run_command("book apply", input: "begin after 0\nmove 1-9 to 5\nend\n")
      == printed("generation 1\n")
    _ = run_command("book add whales 5")
    expect run_command("book apply", input: "begin after 2\nmove 1-9 to 1\nend\n")
      == printed("generation 3\n")
    expect run_command("book list") == printed("# generation 3\nadd whales: 5\n")
  })
}

test "a mistaken page is taken from one heading, and a spelling is mended" with scenarios {
  with_index(() => {
    entries = "add whales: 12 41 90\nadd krill: 41 45\nadd Melvile, Herman: 3 41\n"
      + "add Genesis 1:3: 7 41\n"
    expect run_command("book apply", input: entries) == printed("generation 1\n")
    expect run_command("book remove whales 77 41") == printed("generation 2\n")
    expect run_command("book lookup whales") == printed("12\n90\n")

    slip = run_command("book apply", input: "remove krill: 45\nremove Genesis 1:3\n")
    expect slip.exit_code == 2 and slip.stdout == "" and slip.stderr.contains("line 2")

    mend = "begin\nremove Melvile, Herman: 3 41\nadd Melville, Herman: 3 41\n"
      + "remove Genesis 1:3: 7 7\nend\n"
    expect run_command("book apply", input: mend) == printed("generation 3\n")
    expect run_command("book apply", input: "remove Whales: 12\n") == printed("generation 4\n")
    no_pages = run_command("book remove whales")
    expect no_pages.exit_code == 2 and no_pages.stdout == ""
    expect run_command("book list") == printed(
      "# generation 4\nadd Genesis 1:3: 41\nadd krill: 41 45\nadd Melville, Herman: 3 41\n"
        + "add whales: 12 90\n"
    )

    expect run_command("book add whales 41") == printed("generation 5\n")
    expect run_command("book lookup whales") == printed("12\n41\n90\n")
  })
}

test "a removal needs no `begin`, and can be mixed with a reflow" with scenarios {
  with_index(() => {
    _ = run_command("book apply", input: "add whales: 12 41 43 60\nadd krill: 12 41 60\n")
    expect run_command("book apply", input: "remove krill: 12") == printed("generation 2\n")

    mixed = "begin after 2\nadd krill: 60\nmove 41 to 43\nremove whales: 43 60\n"
      + "remove krill: 41 60\nend\n"
    expect run_command("book apply", input: mixed) == printed("generation 3\n")
    expect run_command("book list") == printed("# generation 3\nadd krill: 60\nadd whales: 12 43\n")
  })
}

test "list gives the generation, and the locators that are left on its pages" with scenarios {
  with_index(() => {
    expect run_command("book list") == printed("# generation 0\n")
    _ = run_command("book apply", input: "add whales: 90 41 12\nadd krill: 45\nadd Zoo: 58 59\n")
    _ = run_command("book apply", input: "delete 41-45\nadd whales: 42 9223372036854775807\n")

    expect run_command("book list")
      == printed("# generation 2\nadd whales: 12 42 90 9223372036854775807\nadd Zoo: 58 59\n")
    expect run_command("book list 40-58")
      == printed("# generation 2\nadd whales: 42\nadd Zoo: 58\n")
    expect run_command("book list 59") == printed("# generation 2\nadd Zoo: 59\n")
    expect run_command("book list 45") == printed("# generation 2\n")
  })
}

type FewBatches = List<(model.FewEdits, Bool)> where it.size <= 10

test "list and lookups agree with the model, through moves, removals and merges" (
  batches: FewBatches,
) with scenarios {
  with_index(() => {
    var expected = Model.new()
    for (edits, then_merge) in batches {
      lines = edits.map(step => "{model.line_of(step)}\n").join("")
      outcome = run_command("book apply", input: "begin after {expected.generation}\n{lines}end\n")
      if model.without_clashes(edits) == edits {
        expected.apply(edits)
        expect outcome == printed("generation {expected.generation}\n")
      } else {
        expect outcome.exit_code == 2 and outcome.stderr.contains("shares a page")
      }

      if then_merge { expect run_command("book merge") == CommandResult {} }

      var listed = "# generation {expected.generation}\n"
      for topic in [Topic.ahab, Topic.whales, Topic.baleen] {
        numbers = expected.lookup(topic).map(page => " {page}").join("")
        if numbers != "" { listed.add("add {topic.heading}:{numbers}\n") }
      }

      expect run_command("book list") == printed(listed)
    }

    expect_lookups(expected)
  })
}
