# locators

This program keeps a book's index while the book's pages are still changing. You record which pages
discuss each heading. When the typesetter changes a chapter, you correct all of its page numbers in
one step, which is saved whole or not at all, even if the program is killed.

This page uses four terms:
- A **locator** is one page number under one heading, such as page 41 under `whales`. It's a whole
  number from 1 to 9223372036854775807, written in digits alone, so it can't be xii or 41–43.
- A **reflow** is when the typesetter lays a chapter out on different pages. The chapter's locators go
  stale, and the pages after it may shift.
- A **batch** is a group of changes that are saved together.
- A **generation** is the number that a batch gets when it's saved. A new index is at generation 0,
  and each batch raises that by one. The program prints `generation N` to confirm that a batch is on
  disk.

## A reflow from start to end
Build the program in this project's folder, and put it on your PATH:

```sh
stet build -o tmp/locators
export PATH="$PWD/tmp:$PATH"
```

Now go to an empty folder. Make an index there, in a folder called `book`, and enter some locators:

```console
$ locators book init
$ locators book add whales 12 41 58 90
generation 1
$ locators book add krill 45 59
generation 2
```

Suppose that the book ends on page 400, and the chapter on pages 40-58 then grows by two pages. List
that chapter's locators:

```console
$ locators book list 40-58
# generation 2
add krill: 45
add whales: 41 58
```

Find each of them in the new proofs, and write the reflow as a batch, in a file called `reflow.txt`:

```text
begin after 2
delete 40-58
move 59-400 to 61
add krill: 46
add whales: 41 60
end
```

The first line gives the generation that was listed, so that this batch can't be saved twice. The
next two delete the chapter's old locators, and move all the later ones up by two pages. The `add`
lines are the listed ones, with their pages corrected. Enter the batch, and look at the result:

```console
$ locators book apply < reflow.txt
generation 3
$ locators book lookup whales
12
41
60
92
$ locators book list
# generation 3
add krill: 46 61
add whales: 12 41 60 92
```

`whales` is still on page 41, because a deletion takes only what earlier batches added.

### If it isn't confirmed
If you didn't see `generation 3`, **enter the same file again, unchanged,** before any other batch.

| What you get | What it means |
|-|-|
| `generation 3` | It's saved now. |
| Exit code 4, "at generation 3" | One batch has been saved since the list. If no other was entered, it's this one, and you're done. |
| Exit code 4, at another generation | Other batches were entered, or this isn't the index that you listed. |
| Exit code 2 | The file has a mistake or was cut short, and this run saved nothing. Mend it, and enter it again. |
| Exit code 1 | The index couldn't be read or written. Mend that, and enter the file again. |

**Don't just raise the N to get past exit code 4,** since that could move the pages twice. If other
batches may have been entered, see by `list` whether the pages have moved. If they haven't, start
again from a new list.

## Commands
| `locators FOLDER …` | What it does |
|-|-|
| `init` | Makes an empty index, or keeps the one that's there |
| `add HEADING PAGE...` | Adds locators, as one batch |
| `remove HEADING PAGE...` | Deletes that heading's locators on those pages, as one batch |
| `delete FIRST-LAST` | Deletes every heading's locators on those pages, or on one `PAGE`, as one batch |
| `apply` | Reads one batch from standard input, as lines of `add HEADING: PAGE...`, `remove HEADING: PAGE...`, `delete FIRST-LAST` and `move FIRST-LAST to PAGE`, which may stand between `begin` and `end`. It skips blank lines and those that begin with `#` |
| `lookup HEADING` | Prints the heading's pages in order, one on each line |
| `list`, `list FIRST-LAST` | Prints `# generation N`, and then a line `add HEADING: PAGE...` for each heading that has locators. A range, or one `PAGE`, keeps just the locators on those pages |
| `merge` | Saves space by merging all the segments, which are the files that hold the batches, into one. Smaller merges happen by themselves |
| `verify` | Reads the whole index for damage, and lists its segments |

`list` sorts headings by their bytes, with A-Z read as a-z. Ties go by the bytes as they are, so
`Whales` is just before `whales`. It lists every heading as it is, even one that a batch's line
can't take.

The exit code is 1 if the index can't be read or written, 2 for a mistake in the command or the
batch, 3 if a batch was saved but its confirmation couldn't be printed, 4 if the index isn't at the
generation that `begin after` gave, and 101 if other output was lost.

## Limits to know about
- **Surviving a power cut needs a disk that can sync a folder.** It isn't promised on FAT or exFAT,
  as on many USB sticks.
- **`begin after N` doesn't notice the wrong book,** if that book is at generation N too. Check the
  folder's name before you enter a reflow.
- A command waits while another run is changing the same index, and a change also waits for readers
  and backups. After about ten seconds, the waiting command advises you to end the other run.
  **Don't follow that advice.** The command only has to wait, and then goes on by itself.
- `apply` stops reading at a mistake, so **the rest of a pasted batch may reach your shell,** which
  would run its lines as commands. It's safer to put a batch in a file.
- A terminal silently cuts a long line. So when standard input is a terminal, any line of 4,095 bytes
  or more is a mistake, not counting its ending. That limit is Linux's, and **another system's
  terminal may cut a line sooner,** without the program noticing. Files and pipes have no such limit.

## The finer rules
### Batches
A deletion or a removal takes only what earlier batches added, so the order of a batch's changes
doesn't matter. A batch that wasn't confirmed is there whole or not at all, and it's safe to enter it
again before any other.

A batch that opens with a line `begin` has to close with a line `end`, and is refused as cut short
if its input stops before that. **A batch without `begin` ends where its input does,** so if the
program that feeds it dies, the part that arrived is confirmed.

A batch may open with `begin after N` in place of `begin`. It's then saved only if the index is at
generation N, so it's saved once at most, however often it's entered.

### Moves
`move FIRST-LAST to PAGE` moves every heading's locators on those pages, so that FIRST becomes PAGE
and the rest keep their distance from it. A single page may stand for the range. It's only allowed in
a batch that opens with `begin after N`.

- Deleted and moved ranges are in the page numbers from before the batch. Added pages are in the new
  numbers, and aren't moved.
- A locator on a deleted page is deleted, even if a move covers it too. One that's moved onto a
  deleted page survives.
- Each locator moves once at most, so two moves can swap chapters.
- Locators that are already on the target pages stay, unless they're deleted, removed or moved.
- A move is a mistake if its range shares a page with an earlier move's in the batch, or if LAST would
  land beyond the largest page.

### Mending a mistake
`locators book remove whales 41` takes page 41 from `whales`, and leaves every other locator alone. A
`remove` line does the same in any batch, so this mends a spelling:

```text
begin
remove Melvile, Herman: 3 41
add Melville, Herman: 3 41
end
```

- The heading and pages are read as for `add`. At least one page is needed, and there are no ranges.
- It's no mistake to name a page twice, a page that the heading doesn't have, or an unknown heading.
  The batch still uses a generation.
- A heading that's left with no locators isn't listed. A removed page can be added again.
- Like `delete`, it takes the locators that were on those pages **before the batch**. So it's in the
  old page numbers, and a removed locator isn't moved. What the same batch adds or moves there
  survives.

### Headings
Headings are compared byte for byte. **`Whales` and `whales` are different headings,** and so are the
two Unicode spellings of "é" (one character, or `e` and a combining accent), though they look alike.

Both forms of `add` refuse a heading that has a soft hyphen (U+00AD), a zero-width space (U+200B), a
word joiner (U+2060) or a byte-order mark (U+FEFF) anywhere in it, and give the first one's code.
**Just those four are refused as invisible.** Others, such as the joiners U+200C and U+200D, are
allowed, and make a different heading. One that's already saved with any of the four can still be
looked up, listed, moved and removed.

In an `add` or `remove` line, the last colon ends the heading, and there's no quoting. Two likely
slips are refused:
- A comment after the pages, as in `add whales: 41 # was: 40`. That's any heading with a colon, then
  only digits and spaces with at least one digit, and then `#`. Put a comment on a line of its own.
  If the heading really is like that, use the command line's `add` or `remove`.
- A last colon directly between two digits, as in `add Genesis 1:3`. Write `add Genesis 1:3: 7`, or
  put a space after the colon, as in `add Apollo 13: 41`.

No other slip is guessed at. With its pages forgotten, `add Space: 1999` is confirmed as page 1999 of
`Space`, and `add whales: 41 (was): 40` is page 40 of `whales: 41 (was)`.

A heading that a batch's line can't take is listed and moved like any other. If it's in a reflowed
chapter, leave its line out of the reflow, and enter it afterward by the command line's `add`. If it's
refused for an invisible character, type it again without that, since neither form of `add` takes it.

## Backups
Only a backup mends a damaged index. Until then every batch is refused with exit code 1, and the
message names the damaged file. A lookup that doesn't meet the damage still answers.

A copy that's made while a batch or a merge is running may lack a file that it needs. So copy the
whole folder to a new place while holding its lock, which makes changes wait, and then verify the copy:

```sh
mkdir backup && flock -s book cp -Rp book/. backup && locators backup verify
```

Without `flock`, copy it while no command is running. Keep the previous backup until the new one has
passed `verify`, since a copy of a damaged index is damaged too.

To restore, move the damaged folder aside while no command is running, and put a copy of the whole
backup in its place. Then enter again, in order, the batches that came after the backup.

If a batch has waited for the lock, and FOLDER then leads to another folder or to none, the batch is
refused with exit code 1 and saves nothing in either. FOLDER may be a link.

## How it works
Each batch becomes a file `segment-NNNNNN`, which has blocks of posting lists sorted by heading, and
then a directory of the blocks and the deleted ranges. The file `manifest` lists the segments in
force, oldest first, and a segment's deletions apply only to those before it. A batch or a merge
syncs its segment, and then replaces the manifest by an atomic rename. The manifest has its own
checksum and each directory's, and a directory has each block's.

A move reads the live locators under the lock, and is saved as a deletion of its range together with
those locators on their new pages. So it takes room for a second copy of them until the next merge. A
removal is saved in the same way, as a deletion of its pages together with the locators that stay on
them.

A lookup reads the directory and one block of each segment. A batch or a merge is built in memory:
merging 3 million locators took about 0.2 s and 90 MB. `list`, a move and a removal read the whole
index. With 100,000 headings of 50 pages each, any of them took about half a second and under 200 MB,
and up to 2 s and 500 MB when seven unmerged copies had piled up. Removing a page from every heading
takes little longer than removing one locator, so put many removals in one batch.

A batch that only adds and deletes first checks the whole index, so it takes about as long as `verify`.
That was under 0.1 s for those 100,000 headings.

To read the code, start at src/segment.stet for the rules, and src/store.stet for the files.
src/command_line.stet and src/batch_input.stet read what you enter, and src/main.stet runs it. A
module's tests are beside it, and src/scenes/ tests the whole command, with a file for each subject.
The scripts in test/ run the built program. To check everything, run `stet prove --thorough`, and
then `stet test --thorough --scripts`.

## What's proved and what's only tested
Something that's proved has been checked by the compiler for every possible input. Something that's
tested has been tried on many examples.

It's proved that a lookup or a list gives just the locators that the index's files hold and haven't
deleted, as long as those files are intact. It's also proved that a batch makes just the changes
that it names, that a reflow's deletion spares the replacements entered with it, and that a merge
changes no lookup.

**That a confirmed batch survives a kill or a power cut is only tested,** and the power cuts are
simulated. It's also only tested that what you type is read as you meant it, that overlapping runs
take turns, and that a damaged file is noticed. So keep backups.

The rest of this section gives the details.

### What's proved
Each proof is about one command.

For the locators:
- A lookup gives exactly the pages that some segment has for the heading and no later segment deletes,
  in rising order and once each.
- What a batch adds survives its own deletions and removals, and all earlier ones.
- A deletion takes away every older locator on its pages. A batch changes nothing but what it adds,
  deletes, removes or moves.
- After a removal, its heading has none of those pages, unless the same batch adds or moves it there.
  Whatever else the batch does, the removal takes no other heading's locator, takes none that was on
  another page, and brings none back.
- No batch that adds a heading with U+00AD, U+200B, U+2060 or U+FEFF is saved, however it's entered.
- A move puts each locator in its range on its new page, unless the same batch deletes or removes it.
  It leaves no copy behind, and brings nothing else there, such as a locator that was deleted.
- A list has exactly the locators in its range. Each heading comes once, sorted by its bytes with A-Z
  read as a-z, and with its pages rising. A heading with no locators in the range is left out.
- Merging any neighboring segments changes no lookup, whatever batches come after it.
- A merge is due just when some segment has at least seven newer ones, which together are at least as
  large as it is. It then starts at the oldest such segment.

For a batch on standard input, once its lines have been read as `begin`, `end` and changes:
- Nothing is saved until the input has ended, or if a line was found to have a mistake.
- A batch that's saved has all of those changes, and no others.
- A batch has either no `begin` and no `end`, or one of each around all its changes. With `begin` and
  no `end`, it's refused.
- The N of `begin after N` is the one that the index is checked against. A batch is never saved with a
  move but no such N, or with two moves whose ranges share a page.

For the files:
- **Format.** A segment reads back as it was written, whole or for one heading, unless a read fails. A
  manifest decodes to what was encoded.
- **Batches.** A batch is confirmed only after two saves to disk have succeeded: first a new segment
  that makes just that batch's changes, and then the manifest with that segment added. Its generation
  is above all the others there.
- **Never twice.** A batch with `begin after N` can only be saved as generation N + 1, on top of a
  manifest at generation N.
- **Lookups.** A lookup opens only segments that the manifest names, and prints the pages that they
  give by the first rule above.
- **Moves, removals and lists.** They start from exactly the locators that lookups give. `list` prints
  the generation of the manifest that it read, and then the list for that generation.
- **Merges.** A merge saves one new segment to disk, and then a manifest that names it in place of the
  merged ones. The older segments and the generation stay as they were, and no lookup changes.
- **Clearing up.** Apart from the temporary files of killed saves, a merge deletes only files that are
  named like segments and aren't in the manifest that it has just saved. It never deletes the manifest.
- **Locks.** A change holds the folder's exclusive lock from reading the manifest until it has saved
  the next. A lookup, `list` or `verify` does all its reading under one lock.
- **Init.** `init` keeps the manifest that it finds. It saves an empty one only if the folder has no
  manifest and no segments.
- **Damage.** If a segment fails a check, a lookup, `list` or `verify` fails. `list` then prints
  nothing, a batch writes no segment, and a merge replaces none. A batch is written only after every
  segment in force has passed all the checks that `verify` makes. A merge first checks the size and the
  directory of each.

The compiler also checks that there's no other way to open the folder without its lock, to save or
remove a file in it, or to read a segment's bytes without checking them. The one exception is the
library call that clears away the temporary files of killed saves.

### Where the proofs stop
- No proof covers a crash, or joins a batch to a later lookup. That the next command finds the files
  that this one saved is up to the library's saves and locks, and the operating system.
- The rules for lookups, lists, moves, removals and merges assume that the files that they read are
  intact.
- A command checks only what it reads. **A lookup or a merge can succeed while a block that it doesn't
  need is damaged.** Run `verify` to check it all.
- The proofs say what a command does if it gets that far, and not that it will succeed.
- They begin after the command line and each line of a batch have been read. That what you typed is
  read as the right command, heading and pages is only tested.

### What's only tested
- That confirmed batches survive and others are all or nothing. The tests simulate kills, power cuts
  and disk faults at the file operations. test/kill_at_random.py also kills the real program at
  random moments. The other kill scripts in test/ kill it before each system call of a batch, a move, a
  removal and a merge, and fail unless those kills met every stage of the writing. They need ptrace,
  and report a skip without it.
- That a batch with `begin after N` is saved just once when it's entered again after any of those
  faults, or by runs that overlap, and that a power cut doesn't undo what exit code 4 reported.
- That whole histories of batches, moves, removals, merges and power cuts agree with a plain model,
  that valid commands succeed, and that an index from the first version is still read.
- That the lock makes overlapping runs take turns, that stray files don't get in a batch's way, and
  that a merge runs when it's due, takes every segment when asked to, and clears the leftovers.
- How a command or a batch's line is read, including the two slips in an `add` or `remove` line, and
  that no line is skipped. One test cuts batches off at every byte.
- That a page with a sign is refused, and so is a terminal's line of 4,095 bytes or more.
  test/terminal.py pastes one into a real terminal.
- That a change is refused if its folder was moved or replaced while it waited.
- That a heading that was saved with an invisible character can still be named in a lookup or a removal.
- That a backup that's taken as above is whole, even while batches and merges run.
- The messages and exit codes, how a line of `list` is spelled, and what `verify` prints.

Damage is checked at run time: whatever is read from the index has to match its CRC-32C. That this
notices a flipped bit, a torn file or another segment's file is only tested. So is the refusal of
bytes that match their checksum but can't be decoded.
