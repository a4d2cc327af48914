// Indexes that earlier versions wrote, some with headings that can't be added now.
import codec
import server/scenarios { CommandResult, run_command, write_file }
import ./helpers { Unseen, printed, with_index }

// Starts from the files that an earlier version wrote, each given as its name and its bytes in hex.
fn with_old_index(files: [(Text, Text)], scene: fn()) {
  with_index(() => {
    for (name, hex) in files {
      write_file("book/{name}", codec.from_hex(hex) else panic("it's hex"))
    }

    scene()
  })
}

// The proofs would still pass if the writer and the readers changed their format together, which
// would lose every batch that's already on someone's disk. The first version wrote these files.
const first_version_files: List<(Text, Text)> = [
  (
    "manifest",
    "8ebd276581abeda2023604a9fd02821924766b8387ab02c7fcfa1b434a8293182b18250303821924766b8387ab02"
      + "c7fcfa1b7f8259d911182d04",
  ),
  (
    "segment-000003",
    "827a545d88812f3ee9030c0029002c01467768616c6573827a545d88812f3eea017011010045c38667697282ceb7"
      + "bbd0a1024af064fa467768616c65738387ab02c7fcfa1b3a959e4b00182b81146860",
  ),
  (
    "segment-000004",
    "827a545d88812f3e412a467768616c657382ceb7bbd0a1024af064fa467768616c65738387ab02c7fcfa1be08f84"
      + "7d0011811468a102c090f8bb1828183a",
  ),
]

test "an index that the first version wrote is still read" with scenarios {
  with_old_index(first_version_files, () => {
    expect run_command("book lookup whales") == printed("12\n42\n300\n")
    expect run_command("book lookup Ægir") == printed("70000\n")
    expect run_command("book add whales 7") == printed("generation 4\n")
    expect run_command("book merge") == CommandResult {}
    expect run_command("book lookup whales") == printed("7\n12\n42\n300\n")
  })
}

// `baleines`, with a no-break space after it, is on page 41.
const no_break_space_files: List<(Text, Text)> = [
  ("manifest", "3a46f2c481abeda1023604a9fd01821924766b8387ab02c7fcfa1b1e3d240715182801"),
  (
    "segment-000001",
    "827a545d88812f3e41294a62616c65696e6573c2a082ceb7bbd0a1024af064fa4a62616c65696e6573"
      + "c2a08387ab02c7fcfa1b80a10ef1001581146860",
  ),
]

test "a heading that an earlier version saved with a no-break space is still found" with scenarios {
  with_old_index(no_break_space_files, () => {
    _ = run_command("book add baleines 7")
    expect run_command("book merge") == CommandResult {}
    expect run_command("book lookup 'baleines\u{a0}'") == printed("41\n")
    expect run_command("book lookup baleines") == printed("7\n")
    expect run_command("book list")
      == printed("# generation 2\nadd baleines: 7\nadd baleines\u{a0}: 41\n")

    _ = run_command("book apply", input: "begin after 2\nmove 1-50 to 3\nend\n")
    expect run_command("book lookup 'baleines\u{a0}'") == printed("43\n")
    expect run_command("book lookup baleines") == printed("9\n")

    _ = run_command("book remove baleines 9 43")
    expect run_command("book list") == printed("# generation 4\nadd baleines\u{a0}: 43\n")
  })
}

// Each of `Unseen`'s four headings is on pages 41 to 43.
const invisible_heading_files: List<(Text, Text)> = [
  ("manifest", "0fccdb8b81abeda1023604a9fd01821924766b8387ab02c7fcfa1b5dd548e51857182801"),
  (
    "segment-000001",
    "827a545d88812f3e43292a2b497768616c6573e2808b827a545d88812f3e43292a2b48776861c2ad"
      + "6c6573827a545d88812f3e43292a2b49776861e281a06c6573827a545d88812f3e43292a2b49efbb"
      + "bf7768616c657382ceb7bbd0a1024af064fa497768616c6573e2808b8387ab02c7fcfa1baf7f9df9"
      + "00185781146860",
  ),
]

test "a heading that was saved with an invisible character is still found, moved and removed"
    with scenarios {
  heading = each(Unseen.all).heading
  with_old_index(invisible_heading_files, () => {
    _ = run_command("book apply", input: "begin after 1\nmove 43 to 50\nadd whales: 41\nend\n")
    expect run_command("book merge") == CommandResult {}
    expect run_command("book list").stdout.contains("\nadd {heading}: 41 42 50\n")

    expect run_command("book remove '{heading}' 41") == printed("generation 3\n")
    expect run_command("book apply", input: "remove {heading}: 42") == printed("generation 4\n")
    expect run_command("book lookup '{heading}'") == printed("50\n")
    expect run_command("book lookup whales") == printed("41\n")
  })
}
