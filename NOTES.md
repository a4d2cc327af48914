# Notes

## Rules that must always hold
1. A lookup gives me the pages that I entered for that heading and haven't deleted or removed since,
   each where my moves have taken it, in rising order and once each.
2. Deleting a page range removes every locator on those pages from earlier batches, and nothing
   else. What I enter or move there with the deletion, or after it, survives.
3. Merging never changes what a lookup says, and never brings back a deleted locator.
4. A batch that was confirmed is never lost, whenever the program is killed or the power fails. One
   that wasn't confirmed is there whole or not at all. Surviving a power cut needs a disk that can
   sync a folder, and isn't promised on FAT or exFAT.
5. Each batch gets a higher generation than every batch before it, even if two runs overlap.
6. Only the segments that the manifest names count, so a stray file never changes an answer. A damaged
   file is reported and never believed, and no batch is confirmed on an index that `verify` would
   have called damaged.
7. A batch that opens with `begin` or `begin after N` is saved whole or not at all, at whatever byte
   its input is cut off.
8. A refused batch changes no lookup and uses no generation.
9. A move loses no locator, leaves no copy behind and revives no deleted one, whatever merges or kills
   follow.
10. A batch that opens with `begin after N` is saved once at most, however often it's entered, even if
    runs overlap.
11. `list` shows exactly what lookups give at the generation that it prints.
12. A removal takes away the locators that earlier batches gave its heading on its pages, and nothing
    else. Other headings and other pages keep theirs, and what its own batch adds or moves there
    survives.
13. An index that an earlier version wrote stays readable, and a stricter rule for adding never stops
    me from looking up or removing a locator that I could before.

## Other rules
These are the ones that neither SPEC.md nor README.md gives.

Headings:
- A heading can't be blank, or have control characters or marks that change the direction of text.
  Spaces around it, including no-break and wide ones, are dropped in a batch's line, and refused on
  the command line.
- A heading that an earlier version saved with such spaces keeps them in a lookup, a list and a move.
  Entering its listed line drops them, so `remove` can't name it, and only `delete` takes its locators.
- On the command line, a heading that begins with a hyphen needs `--` before it.
- Looking up an unknown heading prints nothing, and succeeds.

Batches:
- A batch with a mistake in any line, or with no changes, is refused whole. `begin` and `end` aren't
  changes.
- A line ends with LF or CR LF, though the last needs no ending. Any other line break, such as a lone
  CR, is a mistake, even in a comment. Spaces around a line are ignored, and blank lines and comments
  may also stand before `begin` and after `end`.
- These are mistakes in their line: a second `begin` or one after a change, `end` with no open `begin`,
  a change after `end`, and an N in `begin after N` that's above the largest page.
- A range is written in full. `140-58` is refused, and isn't read as 140 to 158.
- In the two slips that an `add` or `remove` line is refused for, digits are 0 to 9, and spaces include
  no-break and wide ones. The command line doesn't look for those slips.
- A move that finds no locators, or goes nowhere, counts like any other: it uses a generation, and
  clashes with a move whose range shares a page with it, even an identical one. Targets may overlap.
- Of several faults, only the first in this order is reported: the first line with a mistake, being cut
  short, a missing or damaged file, and a wrong generation. Within a line, or on the command line, an
  invisible character comes after any other mistake.

Files:
- Only `init` makes an index, so a mistyped folder is an error and not an empty index.
- There's one manifest, and no older one to fall back on, since that could lose a confirmed batch.
  If it's damaged, or missing while segments are there, every command refuses to go on. Damage in any
  segment stops `list`, whatever its range.
- If the merge after a batch fails, the batch stands, with a warning and exit code 0.
- A merge saves the manifest before it removes stray segments, so it can't free a disk that has no
  room at all.
- A new segment gets the usual permissions of a new file. To keep an index private, restrict its
  folder.
- A waiting batch doesn't go ahead of new readers, so it waits for as long as they keep overlapping.
- Like a batch, `merge` and `init` are refused if their folder's name leads elsewhere once they have the
  lock. A lookup, `list` or `verify` answers from the folder that it opened. A folder that's replaced
  after the wait isn't noticed.
