// Kills, power cuts and disk faults, at each file operation of a command.
import server/scenarios { CommandResult, check_all_or_nothing, power_loss, run_command }
import ../main
import ./helpers {
  add_two_batches, after_moving, files_in_book, fill_until_merge_is_near, lookups, moving_reflow,
  printed, refused_at, with_index,
}

const reflow = "delete 12-51\nadd whales: 50\nadd Ahab: 13\n"

test "whatever fails, init can be run again" with scenarios {
  scenarios.run(main.main, autostart: false, () => {
    simulate(() => { _ = run_command("book init") })
    expect run_command("book init") == CommandResult {}
    expect run_command("book add whales 1") == printed("generation 1\n")
    power_loss()
    expect run_command("book lookup whales") == printed("1\n")
  })
}

test "whatever fails, a batch is there whole or not at all" with scenarios {
  with_index(() => {
    add_two_batches()
    check_all_or_nothing("book apply", input: reflow, reads: lookups)
  })
}

test "whatever fails, a merge changes no answer" with scenarios {
  with_index(() => {
    add_two_batches()
    check_all_or_nothing("book merge", reads: lookups)
  })
}

// The program may be killed after it confirms, during the merge, and so have no exit code of 0.
test "whatever fails, a confirmed batch is kept and its generation isn't reused" with scenarios {
  with_index(() => {
    fill_until_merge_is_near()
    outcome = simulate(() => run_command("book apply", input: reflow))
    if each(false, true) { expect run_command("book merge") == CommandResult {} }
    power_loss()

    whales = run_command("book lookup whales")
    is_kept = whales == printed("50\n52\n53\n54\n55\n")
    if not is_kept { expect whales == printed("12\n50\n51\n52\n53\n54\n55\n") }
    if outcome.stdout != "" { expect outcome.stdout == "generation 9\n" and is_kept }

    expect run_command("book lookup Ahab") == printed(if is_kept { "13\n" } else { "" })
    expect run_command("book add Ahab 1") == printed("generation {if is_kept { 10 } else { 9 }}\n")
    expect run_command("book merge") == CommandResult {}
    expect files_in_book().size == 2
  })
}

test "whatever fails, a move that's entered again is saved once, and then is safe" with scenarios {
  with_index(() => {
    fill_until_merge_is_near()
    first = simulate(() => run_command("book apply", input: moving_reflow))
    second = run_command("book apply", input: moving_reflow)
    if second != refused_at(9, after: 8) {
      expect first.stdout == "" and second == printed("generation 9\n")
    }

    power_loss()
    expect run_command("book list 1-99") == printed(after_moving)
    expect run_command("book merge") == CommandResult {}
    expect run_command("book list 1-99") == printed(after_moving)
  })
}

// The merge that follows leaves out the large segment, which has page 12, and the deleted page 41.
test "whatever fails, a removal is whole or absent, and takes and revives nothing else"
    with scenarios {
  with_index(() => {
    fill_until_merge_is_near()
    before = run_command("book list").stdout
    after = before
      .replace("generation 8", "generation 9")
      .replace("add heading 7: 300\n", "")
      .replace("whales: 12 50 51", "whales: 50")

    removal = "remove whales: 12 51\nremove heading 7: 41 52 300\n"
    outcome = simulate(() => run_command("book apply", input: removal))
    power_loss()

    found = run_command("book list")
    if outcome.stdout != "" { expect outcome.stdout == "generation 9\n" }
    if outcome.stdout != "" or found != printed(before) { expect found == printed(after) }
    expect run_command("book merge") == CommandResult {}
    expect run_command("book list") == found
  })
}
