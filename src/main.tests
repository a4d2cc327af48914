// The command line and its operands. scenes/ has a file for each of the command's other subjects.
import server/scenarios { CommandResult, run_command, write_file }
import ./scenes/helpers { failed, printed, refused, with_index }

test "locators are added, deleted, merged and looked up from the command line" with scenarios {
  with_index(() => {
    expect run_command("boko add whales 41")
      == failed(`the batch isn't confirmed: "boko": no such file or folder`)
    expect run_command("book add -- -ism 9223372036854775807 58 007 59 40 7")
      == printed("generation 1\n")
    expect run_command("book delete 140-58")
      == refused("expected a page or a rising range of pages, such as 40-58")
    expect run_command("book delete 40-58") == printed("generation 2\n")
    expect run_command("book merge") == CommandResult {}
    expect run_command("book init") == CommandResult {}
    expect run_command("book lookup -- -ism") == printed("7\n59\n9223372036854775807\n")
  })
}

test "init keeps an index that's already there" with scenarios {
  with_index(() => {
    _ = run_command("book add whales 7")
    expect run_command("book init") == CommandResult {}
    expect run_command("book lookup whales") == printed("7\n")
  })
}

test "a folder with no index isn't taken for an empty one" with scenarios {
  with_index(() => {
    write_file("letters/to-ahab", "")
    expect run_command("letters lookup whales") == failed(`"letters" has no index (init makes one)`)
    expect run_command("letters list") == failed(`"letters" has no index (init makes one)`)
    expect run_command("boko add whales 1")
      == failed(`the batch isn't confirmed: "boko": no such file or folder`)
  })
}

test "a wrong command line saves nothing" with scenarios {
  command = each("add", "remove")
  with_index(() => {
    for wrong in [
      "whales", "whales 0", "whales 3 x", "whales 3-4", "'' 3", "' whales' 3", "'whales ' 3",
    ] {
      expect run_command("book {command} {wrong}").exit_code == 2
    }

    expect run_command("book add whales 3") == printed("generation 1\n")
  })
}

test "wherever a page is entered, it's taken just if it's all digits and at least 1"
    with scenarios {
  word =
    "{each("", "+", "-", "0", "0x")}{each("0", "7", "\u{663}")}{each("", "+", "_0", ".0", "e1")}"
  with_index(() => {
    _ = run_command("book add whales 7 41")
    commands = [
      "add -- whales", "add krill 41", "remove -- whales", "remove whales", "delete --", "list --",
    ]
    lines = ["add whales:", "remove whales:", "delete"]
    outcomes = commands.map(command => run_command("book {command} {word}"))
      + lines.map(line => run_command("book apply", input: "{line} {word}"))

    if word is "7" | "07" {
      for outcome in outcomes { expect outcome.exit_code == 0 }
    } else {
      for outcome in outcomes { expect outcome.exit_code == 2 and outcome.stdout == "" }
      expect run_command("book list") == printed("# generation 1\nadd whales: 7 41\n")
    }
  })
}

test "list refuses a bad range as delete does" with scenarios {
  with_index(() => {
    for wrong in ["58-40", "140-58", "40-", "-58", "0", "xii", "''", "'40 58'"] {
      outcome = run_command("book list {wrong}")
      expect outcome.exit_code == 2 and outcome == run_command("book delete {wrong}")
    }
  })
}

test "a bad range is reported after the command line's other mistakes, and before the folder's"
    with scenarios {
  command = each("delete", "list")
  with_index(() => {
    expect run_command("book {command} 9-2 --all") == refused("unknown option --all (see --help)")
    expect run_command("boko {command} 9-2")
      == refused("expected a page or a rising range of pages, such as 40-58")
  })
}
