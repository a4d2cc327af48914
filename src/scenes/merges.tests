// Merges, asked for or not, and the stray files that they clear away.
import server/scenarios { CommandResult, main_host, run_command, write_file }
import ./helpers {
  failed, files_in_book, fill_until_merge_is_near, printed, saved_bytes, with_index,
}

test "a merge keeps the answers and the generation, and leaves one segment" with scenarios {
  with_index(() => {
    expect run_command("book merge") == CommandResult {}
    _ = run_command("book add whales 12 41 42")
    _ = run_command("book apply", input: "delete 40-58\nadd whales: 42\n")
    for _ in 0..2 {
      expect run_command("book merge") == CommandResult {}
      expect files_in_book() == ["manifest", "segment-000003"]
      expect run_command("book lookup whales") == printed("12\n42\n")
    }

    expect run_command("book delete 1-100") == printed("generation 3\n")
    _ = run_command("book merge")
    expect run_command("book lookup whales") == printed("")
    expect run_command("book add whales 5") == printed("generation 4\n")
  })
}

test "small segments are merged unasked, and their deletions stay in force" with scenarios {
  with_index(() => {
    fill_until_merge_is_near()
    expect run_command("book delete 51-54") == printed("generation 9\n")
    expect files_in_book() == ["manifest", "segment-000001", "segment-000010"]
    expect run_command("book lookup whales") == printed("12\n50\n55\n")
  })
}

test "a batch stays confirmed if the merge after it fails" with scenarios {
  with_index(() => {
    fill_until_merge_is_near()

    // There's room for a batch that's as large as the first, but not for the two in one file.
    first = saved_bytes("book/segment-000001")
    main_host().edit_disk(disk => { disk.max_file_size = first.size * 3 / 2 })
    others = List.filled_by(200, i => "add subject {i}: 300\n").join("")

    warning =
      `locators: the batch is saved, but merging failed: "book/segment-000010": it's too large`
    expect run_command("book apply", input: "add Ahab: 1\n{others}")
      == CommandResult { stdout: "generation 9\n", stderr: "{warning}\n" }
    expect run_command("book lookup Ahab") == printed("1\n")
  })
}

test "stray files are ignored, even a valid segment with the next name" with scenarios {
  with_index(() => {
    _ = run_command("book add whales 1")
    before = saved_bytes("book/manifest")
    _ = run_command("book add whales 2")
    write_file("book/manifest", before)  // It's as if the second batch had been killed.
    write_file("book/segment-000003", "torn")
    write_file("book/segment-000004/in-a-folder", "")
    write_file("book/manifest.new", "torn")

    expect run_command("book lookup whales") == printed("1\n")
    expect run_command("book add whales 3") == printed("generation 2\n")
    expect run_command("book lookup whales") == printed("1\n3\n")
  })
}

test "a merge removes stray segments, and no other files" with scenarios {
  with_index(() => {
    for name in ["segment-000009", "segment-9", "segment-000008/in-a-folder", "notes"] {
      write_file("book/{name}", "stray")
    }

    expect run_command("book merge") == CommandResult {}
    expect files_in_book() == ["manifest", "notes", "segment-000008", "segment-9"]
  })
}
