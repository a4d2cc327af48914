# Notes

## Rules that must always hold
1. A lookup gives me the pages that I entered for that heading and haven't deleted or removed since,
   each where my moves have taken it, in rising order and once each.
2. Deleting a page range removes every locator on those pages from earlier batches, and nothing
   else. What I enter or move there with the deletion, or after it, survives.
3. Merging never changes what a lookup says, and never brings back a deleted locator.
4. A batch that was confirmed is never lost, whenever the program is killed or the power fails. One
   that wasn't confirmed is there whole or not at all. Surviving a power cut needs a disk that can
   sync a folder, and isn't promised on FAT or exFAT.
5. Each batch gets a higher generation than every batch before it, even if two runs overlap.
6. Only the segments that the manifest names count. A stray file never changes an answer, and a
   damaged file is reported and never believed.
7. A batch that opens with `begin` or `begin after N` is saved whole or not at all, at whatever byte
   its input is cut off.
8. A refused batch changes no lookup and uses no generation.
9. A move loses no locator, leaves no copy behind and revives no deleted one, whatever merges or kills
   follow.
10. A batch that opens with `begin after N` is saved once at most, however often it's entered, even if
    runs overlap.
11. `list` shows exactly what lookups give at the generation that it prints.
12. A removal takes away the locators that earlier batches gave its heading on its pages. It takes
    nothing from any other heading, and nothing from its own heading's other pages.
13. A removal takes only what was there before its batch. What that batch adds or moves there survives.
14. No batch is confirmed on an index that `verify` would have called damaged.
15. A stricter rule for adding never stops me from looking up or removing a locator that I could before.

## Other rules
- A locator is one whole number from 1 up, so it can't be a front-matter page (xii) or a span (41–43).
  A page is written in digits alone, with no sign, on the command line as in a batch.
- Headings are compared byte for byte.
- A heading can't be blank, or have control characters or marks that change the direction of text.
  Spaces around it, including no-break and wide ones, are dropped in a batch's line, and refused on
  the command line. But a lookup still finds a heading that an earlier version saved with them.
  `list` shows those spaces and a move keeps them, though entering the listed line drops them.
  So `remove` can't name such a heading, and only `delete` takes its locators away.
- An invisible character is reported only if its line, or the command line, has no other mistake. In a
  batch, the first line with any mistake is the one that's reported.
- On the command line, a heading that begins with a hyphen needs `--` before it.
- In the two slips that an `add` or `remove` line is refused for, digits are 0 to 9, and spaces include
  no-break and wide ones. The command line's `add`, `remove` and `lookup` don't look for those slips.
- A batch's lines end with LF or CR LF. Any other line break inside a line, such as a lone CR, is a
  mistake, even in a comment.
- A range is written in full. `140-58` is refused, and isn't read as 140 to 158.
- A batch with a mistake in any line, or with no changes, is refused whole. `begin` and `end` aren't
  changes.
- Blank lines and comments may stand anywhere, also before `begin` and after `end`. Spaces around the
  two words are ignored as on any line, and `end` needs no line ending.
- These are mistakes in their line: `begin` or `begin after N` after a change or after either of them,
  `end` with no open `begin`, and a change after `end`.
- The largest page is 9223372036854775807. A larger number is a mistake in its line, also as the N of
  `begin after N`.
- Two moves clash if their ranges share a page, even if the moves are the same, go nowhere or find no
  locators. Their targets may overlap.
- A move that finds no locators, or goes nowhere, is valid and uses a generation.
- A mistake in a batch, or its being cut short, is reported before anything about the index. A missing
  or damaged file is reported before a wrong generation.
- The generation that a refusal with exit code 4 names is on disk, so a power cut can't undo it.
- `list` and every batch read every block of the index, so damage anywhere stops them, whatever their
  pages.
- If a batch is cut short and a line has a mistake of its own, as the cut one may, the message gives
  that mistake and doesn't say "cut short".
- Looking up an unknown heading prints nothing, and succeeds.
- Only `init` makes an index, so a mistyped folder is an error and not an empty index.
- There's one manifest, and no older one to fall back on, since that could lose a confirmed batch.
  If it's damaged, or missing while segments are there, every command refuses to go on.
- Nothing is merged while a segment in force is missing, cut short or has a damaged directory. A merge
  or a lookup reports damage inside a block only if it reads that block.
- A damaged block gets no rescue, since that would give up confirmed locators. Only a backup mends it.
- A merge removes stray files that are named like segments, and the temporary files of saves that
  were killed. It leaves any other file in the folder alone.
- After a batch, the newest eight or more segments are merged if the oldest of them is no larger than
  the rest together. If that merge fails, the batch stands, with a warning and exit code 0.
- A merge saves the manifest before it removes stray segments, so it can't free a disk that has no
  room at all.
- A new segment gets the usual permissions of a new file. To keep an index private, restrict its
  folder.
- A command waits while another is changing the same index, and a change also waits for readers.
  A waiting batch doesn't go ahead of new readers, so it waits for as long as they keep overlapping.
- Like a batch, `merge` and `init` are refused if their folder's name leads elsewhere once they have the
  lock. A lookup, `list` or `verify` answers from the folder that it opened. A folder that's replaced
  after the wait isn't noticed.
- An index that an earlier version wrote stays readable.
