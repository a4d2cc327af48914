# locators

A crash-safe storage engine that maps a book index's headings to page numbers, with a command that
drives it. `stet build -o tmp/locators` builds it. With that on your PATH:

```console
$ locators book init
$ locators book add "whales, baleen" 90 12 41 43
generation 1
$ printf 'delete 40-58\nadd whales, baleen: 41 44\n' | locators book apply
generation 2
$ locators book merge
$ locators book lookup "whales, baleen"
12
41
44
90
```

| `locators FOLDER …` | What it does |
|-|-|
| `init` | Makes an empty index, or keeps the one that's there |
| `add HEADING PAGE...` | Adds locators, as one batch |
| `delete FIRST-LAST` | Deletes every heading's locators on those pages, or on one `PAGE`, as one batch |
| `apply` | Reads one batch from standard input, as lines of `add HEADING: PAGE...` and `delete FIRST-LAST`. It skips blank lines and those that begin with `#` |
| `lookup HEADING` | Prints the heading's pages in order, one on each line |
| `merge` | Merges all the segments into one. Smaller merges happen by themselves |
| `verify` | Reads the whole index for damage, and lists its segments |

A deletion removes only what earlier batches added, so the order of a batch's lines doesn't matter.
The line `generation N` confirms that a batch is on disk. A batch that wasn't confirmed is there
whole or not at all, and it's safe to enter it again before any other.

The exit code is 1 if the index can't be read or written, 2 for a mistake in the command or the
batch, 3 if a batch was saved but its confirmation couldn't be printed, and 101 if other output was
lost.

## How it works
Each batch becomes a file `segment-NNNNNN`, which has blocks of posting lists sorted by heading, and
then a directory of the blocks and the deleted ranges. The file `manifest` lists the segments in
force, oldest first, and a segment's deletions apply only to those before it. A batch or a merge
syncs its segment, and then replaces the manifest by an atomic rename. The manifest has its own
checksum and each directory's, and a directory has each block's.

A lookup reads the directory and one block of each segment. A batch or a merge is built in memory:
merging 3 million locators took about 0.2 s and 90 MB. Start reading at src/segment.stet for the
rules, and src/store.stet for the files.

## What's proved
For segments in memory:
- A lookup gives exactly the pages that some segment has for the heading and no later one deletes,
  in rising order and once each.
- A batch's locators survive its own deletions and all earlier ones. It removes every older locator
  on the pages that it deletes, and changes nothing else.
- Merging any run of neighboring segments changes no lookup, whatever batches come after it.

For the files:
- A batch is confirmed only after the durable saves of a new segment file, and then of a manifest
  that adds it, have both succeeded.
- A batch's generation is above all those in the manifest that it's added to, and a merge leaves the
  manifest's generation as it was. A manifest decodes to what was encoded.
- The sweep of old segments removes only files that are named like segments, and that aren't in the
  manifest that it has just saved.

## What's only tested
- That confirmed batches survive and others are all or nothing. The tests simulate kills, power cuts
  and disk faults at the file operations, and also kill the real program at random.
- That a segment's file reads back as it was written, and that the store hands the right segments to
  the proved lookup and merge. The store is compared with a plain model on generated histories.
- That stray files are ignored, that overlapping runs take turns, when merges happen, and how
  commands and batches are read.

Damage is checked at run time: whatever is read from the index has to match its CRC-32C.
