# Notes

## Open questions about the spec
- **Does a reflow delete one heading's locators, or every heading's?** Every heading's, since the
  pages themselves have moved. There's no way to delete one locator alone.
- **Are front-matter pages (xii) or spans (41–43) locators?** The spec says page numbers, so a
  locator is one whole number from 1 up.
- **Are "Whales" and "whales" one heading?** No. Indexers do tell "Turkey" from "turkey", so
  headings are compared byte for byte. That also keeps apart the two Unicode spellings of "é".

## Rules that must always hold
1. A lookup gives me the pages that I entered for that heading and haven't deleted since, in rising
   order and once each.
2. Deleting a page range removes every locator on those pages from earlier batches, and nothing
   else. What I enter with the deletion, or after it, survives.
3. Merging never changes what a lookup says, and never brings back a deleted locator.
4. A batch that was confirmed is never lost, whenever the program is killed or the power fails. One
   that wasn't confirmed is there whole or not at all.
5. Each batch gets a higher generation than every batch before it, even if two runs overlap.
6. Only the segments that the manifest names count. A stray file never changes an answer, and a
   damaged file is reported and never believed.
