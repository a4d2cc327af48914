// What each command does when a file of the index is damaged or missing.
import server/scenarios { CommandResult, remove_file, run_command, write_file }
import ./helpers { cut_short, failed, files_in_book, printed, refused, saved_bytes, with_index }

fn flip_bit(path: Str, at: Int) {
  var contents = saved_bytes(path)
  contents[at] ^= 1
  write_file(path, contents)
}

table Harm      | file: Str        | contents: Str? | message: Str {
  torn_manifest | "manifest"       | "torn"         | `"book/manifest" is damaged`
  lost_manifest | "manifest"       | none           | `"book" has segments, but its manifest is missing`
  torn_segment  | "segment-000001" | "torn"         | `"book/segment-000001" is damaged`
  lost_segment  | "segment-000001" | none           | `"book/segment-000001": no such file or folder`
}

test "a damaged or missing file is reported, and nothing is built on it" with scenarios {
  harm = each(Harm.all)
  with_index(() => {
    _ = run_command("book add whales 1")
    path = "book/{harm.file}"
    if harm.contents is some(contents) { write_file(path, contents) } else { remove_file(path) }

    expect run_command("book init")
      == if harm.file == "manifest" { failed(harm.message) } else { CommandResult {} }
    expect run_command("book verify") == failed(harm.message)
    expect run_command("book lookup whales") == failed(harm.message)
    expect run_command("book list") == failed(harm.message)
    expect run_command("book add whales 2") == failed("the batch isn't confirmed: {harm.message}")

    write_file("book/segment-000002", "may be needed for a rescue")
    expect run_command("book merge") == failed(harm.message)
    expect files_in_book().has("segment-000002")
  })
}

test "verify lists the segments, and finds damage that a lookup doesn't meet" with scenarios {
  with_index(() => {
    for command in ["add whales 1", "add whales 2", "merge", "add whales 3"] {
      _ = run_command("book {command}")
    }

    merged = saved_bytes("book/segment-000003")
    newest = saved_bytes("book/segment-000004")
    expect run_command("book verify").stdout.lines() == [
      "segment-000003: generations 1-2, {merged.size} bytes",
      "segment-000004: generations 3-3, {newest.size} bytes",
    ]

    flip_bit("book/segment-000004", 0)
    expect run_command("book lookup Ahab") == printed("")
    expect run_command("book verify") == failed(`"book/segment-000004" is damaged`)
    expect run_command("book list 1") == failed(`"book/segment-000004" is damaged`)
  })
}

test "a damaged block stops a batch, after its own mistakes and before a wrong generation"
    with scenarios {
  with_index(() => {
    _ = run_command("book add whales 12 41 90")
    at = saved_bytes("book/segment-000001").find_bytes("whales") else panic("it was saved")
    flip_bit("book/segment-000001", at)

    refusal = failed(`the batch isn't confirmed: "book/segment-000001" is damaged`)
    expect run_command("book delete 1-100") == refusal
    expect run_command("book add krill 1") == refusal
    expect run_command("book apply", input: "begin after 7\ndelete 1\nend\n") == refusal
    expect run_command("book apply", input: "begin after 7\ndelete 1\n") == refused(cut_short)
    expect run_command("book lookup krill") == printed("")
  })
}

test "a move or a removal that meets damage saves nothing" with scenarios {
  change = each("move 41 to 43", "remove krill: 41")
  with_index(() => {
    _ = run_command("book add whales 41")
    intact = saved_bytes("book/segment-000001")
    flip_bit("book/segment-000001", 0)

    expect run_command("book apply", input: "begin after 1\nadd Ahab: 1\n{change}\nend\n")
      == failed(`the batch isn't confirmed: "book/segment-000001" is damaged`)
    expect files_in_book() == ["manifest", "segment-000001"]

    write_file("book/segment-000001", intact)
    expect run_command("book list") == printed("# generation 1\nadd whales: 41\n")
  })
}

test "damage to an older segment's directory stops a batch, and isn't read as no deletions"
    with scenarios {
  with_index(() => {
    for command in ["add whales 41", "delete 40-58", "add whales 3"] {
      _ = run_command("book {command}")
    }

    intact = saved_bytes("book/segment-000002")
    flip_bit("book/segment-000002", intact.size - 1)

    message = `"book/segment-000002" is damaged`
    expect run_command("book lookup whales") == failed(message)
    expect run_command("book add whales 2") == failed("the batch isn't confirmed: {message}")
    expect run_command("book merge") == failed(message)

    // The refusals changed nothing, so a copy from a backup mends the index.
    write_file("book/segment-000002", intact)
    expect run_command("book add whales 2") == printed("generation 4\n")
    expect run_command("book lookup whales") == printed("2\n3\n")
  })
}

test "a batch or a merge reports a torn file ahead of a damaged block in an older one"
    with scenarios {
  with_index(() => {
    for page in 1..=2 { _ = run_command("book add whales {page}") }
    flip_bit("book/segment-000001", 0)
    write_file("book/segment-000002", "torn")

    message = `"book/segment-000002" is damaged`
    for change in ["add krill 1", "remove whales 1"] {
      expect run_command("book {change}") == failed("the batch isn't confirmed: {message}")
    }

    expect run_command("book merge") == failed(message)
  })
}
