// Commands that overlap, and a folder that's moved while a command waits for its lock.
import file_details
import io
import tasks
import server/scenarios { check_concurrent, main_host, run_command, start_command }
import ./helpers {
  add_two_batches, after_moving, fill_until_merge_is_near, lookups, moving_reflow, on_host, printed,
  refused_at, with_index,
}

table Concurrent | arguments: Str {
  init           | "book init"
  add            | "book add whales 12 13"
  delete         | "book delete 10-20"
  merge          | "book merge"
  lookup         | "book lookup whales"
  verify         | "book verify"
}

test "two commands at once act as if one ran after the other" with scenarios {
  (first, second) = (each(Concurrent.all), each(Concurrent.all))
  with_index(() => {
    add_two_batches()
    check_concurrent(first.arguments, second.arguments, reads: lookups)
  })
}

test "a list that runs during a change shows one generation" with scenarios {
  (other, is_first) = (each("book delete 1-20", "book merge"), each(true, false))
  with_index(() => {
    add_two_batches()
    if is_first {
      check_concurrent("book list", other, reads: lookups)
    } else {
      check_concurrent(other, "book list", reads: lookups)
    }
  })
}

test "a move and another command at once act as if one ran after the other" with scenarios {
  other = each("book add whales 6", "book merge", "book list", "book apply")
  with_index(() => {
    add_two_batches()
    input = "begin after 2\nmove 1-20 to 3\nend\n"
    reads: List<Text> = ["book list"]
    check_concurrent("book apply", other, reads, first_input: input, second_input: input)
  })
}

test "batches that race with each other and with a merge get their own generations" with scenarios {
  with_index(() => {
    fill_until_merge_is_near()
    outputs = simulate(only: [], () => {
      tasks.map_index(3, i => run_command("book add Ahab {i + 1}").stdout)
    })

    expect outputs.sorted() == ["generation 10\n", "generation 11\n", "generation 9\n"]
    expect run_command("book lookup Ahab") == printed("1\n2\n3\n")
  })
}

test "of runs that race with the same `begin after`, just one is saved" with scenarios {
  with_index(() => {
    fill_until_merge_is_near()
    outcomes = simulate(only: [], () => {
      tasks.map_index(3, _ => run_command("book apply", input: moving_reflow))
    })

    expect outcomes.sorted_by(outcome => outcome.exit_code)
      == [printed("generation 9\n"), refused_at(9, after: 8), refused_at(9, after: 8)]
    expect run_command("book list 1-99") == printed(after_moving)
  })
}

// Each removal saves its page's other locators again, so it mustn't start from a stale read.
test "removals and an addition that race on one page neither lose nor revive a locator"
    with scenarios {
  commands: List<Text> = ["remove whales 41", "remove krill 41", "add Ahab 41"]
  with_index(() => {
    _ = run_command("book apply", input: "add whales: 12 41\nadd krill: 41\nadd squid: 41\n")
    outputs = simulate(only: [], () => {
      tasks.map_index(3, i => run_command("book {commands[i]}").stdout)
    })

    expect outputs.sorted() == ["generation 2\n", "generation 3\n", "generation 4\n"]
    expect run_command("book list")
      == printed("# generation 4\nadd Ahab: 41\nadd squid: 41\nadd whales: 12\n")
  })
}

// What may happen to the folder `book`, and to `link`, which leads to it.
table Upheaval     | keeps_book: Bool | keeps_link: Bool {
  moved_and_back   | true             | true
  moved            | false            | false
  swapped          | false            | false
  swapped_for_file | false            | false
  moved_and_linked | true             | true
  link_removed     | true             | false
  link_redirected  | true             | false
}

fn Upheaval.happen(self) {
  if self is :link_removed | :link_redirected {
    io.remove("link")
  } else {
    io.rename("book", "aside")
  }

  match self {
    :moved | :link_removed => {}
    :moved_and_back => io.rename("aside", "book")
    :swapped => io.rename("other", "book")
    :swapped_for_file => io.save("book", "")
    :moved_and_linked => file_details.make_symlink("aside", "book")
    :link_redirected => file_details.make_symlink("other", "link")
  }
}

fn all_files() -> Map<Text, List<u8>> { main_host().edit_disk(disk => copy disk.files) }

test "a change that has waited goes ahead just if its name still leads to the same folder"
    with scenarios {
  (upheaval, name) = (each(Upheaval.all), each("book", "link"))
  (command, output, listed) = each(
    ("add krill 45", "generation 3\n", "# generation 3\nadd krill: 45\nadd whales: 5 12\n"),
    ("remove whales 5", "generation 3\n", "# generation 3\nadd whales: 12\n"),
    ("merge", "", "# generation 2\nadd whales: 5 12\n"),
    ("init", "", "# generation 2\nadd whales: 5 12\n"),
  )

  with_index(() => {
    add_two_batches()
    _ = run_command("other init")
    on_host(() => file_details.make_symlink("book", "link"))

    backup_lock = on_host(() => io.lock("book/", shared: true))
    waiting = start_command("{name} {command}")
    scenarios.wait(1s)
    expect waiting.exit_code() is none
    on_host(() => upheaval.happen())
    before = all_files()
    _ = take backup_lock

    exit_code = waiting.wait_for_exit(5s)
    is_kept = if name == "book" { upheaval.keeps_book } else { upheaval.keeps_link }
    if is_kept {
      expect exit_code == 0 and waiting.stdout() == output
      expect run_command("{name} list") == printed(listed)
    } else {
      expect exit_code == 1 and waiting.stdout() == ""
      expect all_files() == before
    }
  })
}
