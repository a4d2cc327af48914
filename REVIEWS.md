# Reviews

## 2027-01-06, at 77144f8
**No bug found.** Everything below was run on the built program.

### What was tried
- About 10,000 random batches of additions, removals, deletions and moves, with merges between them,
  against a separate model. They had odd and very long headings, and pages up to the largest. About
  3,000 were sent a kill at a random moment and entered again. Each valid one was saved just once.
- Each file of a small index cut short at every byte, and with bits flipped in every byte. No wrong
  answer was given. A missing manifest and a write that failed were reported too.
- 400 additions and removals on one page, 16 at a time, among merges and lists. Backups during batches.
- Stray files, links and pipes named like segments, a linked folder or manifest, one index inside
  another, `list` piped into `apply`, closed or full output, and odd numbers and headings.
- 100,000 headings of 50 pages, losing one page from each, nine times in a row. A batch took 0.5-2.3 s
  in a book of 500 pages, and up to 5.6 s with a million distinct pages. A million `add` lines, or half
  a million `remove` or `move` lines, took under a second.

Power cuts weren't tried.

### For the owner to decide
README.md or NOTES.md allows each of these, but each could hurt a user. The worst come first.

1. **Should a removal win over the rest of its batch?** With `whales` on page 41 at generation 1, the
   batch `begin after 1`, `move 41 to 43`, `remove whales: 43`, `end` is confirmed, and `whales` is on
   page 43. Likewise `add whales: 50` and then `remove whales: 50` leaves page 50. The request for
   `remove` says that the page is gone. This is the open question in NOTES.md.
2. **Should a batch be confirmed on a damaged index?** With a byte changed in a block of the first
   segment, `add krill 1` and `delete 1-100` are confirmed with no warning, though `list`, `remove` and
   `merge` fail. The first warning came with the seventh batch after the damage. Only a backup mends
   it, so those batches have to be entered again.
3. **Should a batch need `begin`?** `remove whales: 412`, cut off before its last digit, is confirmed
   and takes page 41. `list` prints no `begin` or `end` either, so a list that's cut short and fed to
   `apply` is confirmed, with 41 in place of 412.
4. **Should more slips be refused?** `add whales: 41, 43 # was: 40` is confirmed as page 40 of a heading
   `whales: 41, 43 # was`. Joining two files, the first with no last line ending, gave page 45 of
   `whales: 41add krill`. As a `remove` line, such a slip is confirmed and removes nothing, and so is
   `remove Whales 41` when `whales` was meant. Nothing tells that from a removal that worked.
5. **Should `remove` be able to name a heading that an early version saved with a no-break space?** If
   page 41 is under both `baleines` and `baleines` with that space after it, changing the second one's
   listed line to `remove` takes page 41 from the first, and leaves the second.
6. **Should a merge notice an outdated manifest?** If only `manifest` is put back from an earlier copy,
   and its segments are still there, `verify` passes and `merge` deletes the later batches' segments as
   strays. The spec asks for strays to be ignored, and README.md says to restore the whole folder.
7. **Should a waiting batch notice that its folder was replaced?** If the folder is moved aside and
   replaced while an `add` waits for the lock, the batch is confirmed into the old one. README.md says
   to restore while no command is running.
8. **Should a new segment be as private as the others?** After `chmod 600` on the index's files, an
   `add` and a `merge` left all its locators in a file that anyone can read.
9. **Should a batch go ahead of new readers?** With six loops running `list` on a large index, an `add`
   waited for the whole 15 s that they ran.

## 2027-01-06, at 4f14f91
**No bug found.** This review looked where the one above didn't, also on the built program.

### What was tried
- Power cuts, by replaying the system calls of 280 commands, 63 of them killed at a sync, onto a model
  of a disk that may lose whatever wasn't synced. Each of about 6,900 resulting folders had every
  confirmed batch and no part of another, and took a further batch and a merge. With half the folder's
  syncs left out, the replay did find a lost batch. No real power was cut.
- 9,750 runs with an error forced into a system call, at each call of a batch, its automatic merge,
  `merge`, `init`, `list`, `lookup` and `verify`. None left half a batch, or succeeded with a wrong answer.
- Four earlier versions, built from the history, taking turns with this one on one index for 1,000
  batches. Every list and lookup agreed with a separate model.
- Signals, a closed terminal and a reset connection in the middle of a batch, none of which was taken
  for its end. Non-blocking pipes, a stalled reader of `list`, and two-minute waits for input and the lock.
- Headings and folders named like commands or options, odd paths, byte-order marks, a zeroed manifest,
  racing `init`s, a copy made of hard links, and too few file descriptors.
- Strays under the exact name of a save's temporary file. No answer changed. A folder, pipe or symbolic
  link under the next segment's stops batches, with a message that says what to remove.
- 30 million pages in one line, a 200 MB heading, 3 million headings, 5 million deleted ranges, and half a
  million headings that differ only in case. No command took 3 s. 5,000 `add`s in a row left six segments.

### For the owner to decide
These are in addition to the nine above. The worst come first.

10. **Should README.md say which disks are safe?** Rule 4 in NOTES.md says that a power failure never
    loses a confirmed batch. When syncing the folder was made to answer "not supported" (EINVAL), the
    batch was confirmed with no warning. `stet doc io.save` also says that on FAT or exFAT, as on many
    USB sticks, a power cut can lose both the old file and the new. Here that's the only manifest. No
    such disk was tried.
11. **Should a reflow say which book it's for?** With two volumes both at generation 1, the first one's
    `begin after 1`, `delete 40-58`, `move 59-400 to 61`, `add whales: 42`, `end` is confirmed in the
    second, and deletes and moves its locators. README.md gives the wrong index as a cause of exit
    code 4, but it's only noticed if the generations differ.
12. **Should `apply` guard against a terminal's limit on a line?** `add passim:` with pages 100 to 1299,
    pasted into a terminal between `begin` and `end`, is confirmed with only pages 100 to 1095. The
    terminal drops what's past 4,095 bytes of a line, before the program sees it. Files and pipes are safe.
13. **Should invisible characters count in a heading?** `whales` followed by a zero-width space, or with a
    soft hyphen in it, as text copied from proofs may have, is confirmed as another heading, and
    `lookup whales` misses its pages. README.md warns only of case and accents.
14. **Should a waiting command give other advice?** After about 10 s behind README.md's backup lock, an
    `add` prints the library's "end the run that has it", and speaks of WASI and of removing a file. It
    only had to wait, and was then confirmed. Following the advice would cut the backup short.
