// A batch is a list of changes that take effect together. Their order doesn't matter.
import unicode
import ./manifest { Generation }
import ./mistakes { Mistake }
import ./moves { Move }
import ./pages { Page, PageRange }

// A heading has to fit on a batch's line, which ignores the spaces around it.
pub type Heading = Text
  where is_heading(it),
    "a heading is one line of UTF-8 text, with no control characters and no space at either end"

fn is_heading(text: Str) -> Bool {
  not text.is_blank()
    and unicode.trim(text) == text
    and not text.chars.any(char => char.is_unsafe_to_print())
}

// This is only for adding. It's no part of `Heading`, since one that's saved has to stay removable.
pub fn check_visible(heading: Str) {
  claim succeeds == is_visible(heading)

  for char in heading.chars {
    if char is '\u{ad}' | '\u{200b}' | '\u{2060}' | '\u{feff}' { fail Mistake.invisible(char) }
  }
}

// It has no soft hyphen, zero-width space, word joiner or byte-order mark.
pub spec fn is_visible(heading: Str) -> Bool {
  every char in heading.char_list() { char is not '\u{ad}' | '\u{200b}' | '\u{2060}' | '\u{feff}' }
}

pub type Change =
  | add(heading: Heading, pages: List<Page>)
  | remove(heading: Heading, pages: List<Page>)
  | delete(PageRange)
  | move(Move)

pub fn has_moves(changes: [Change]) -> Bool {
  claim result == any change in changes { change is :move(_) }

  changes.any(change => change is :move(_))
}

// What's saved for these changes depends on the locators that the index already has.
pub fn needs_live(changes: [Change]) -> Bool {
  claim result == any change in changes { change is :move(_) | :remove(..) }

  changes.any(change => change is :move(_) | :remove(..))
}

// With `after`, the batch is saved only if the index is then at that generation.
pub data Batch { changes: List<Change>, after: Generation? = none }

// A move without `after` would move the locators again if it were entered twice.
pub spec fn Batch.is_safe_to_repeat(self) -> Bool { @after is not none or not has_moves(@changes) }

pub spec fn adds(changes: [Change], heading: Text, page: Page) -> Bool {
  any change in changes {
    change is :add(named, pages) and named == heading and pages.has(page)
  }
}

pub spec fn adds_nothing_invisible(changes: [Change]) -> Bool {
  every change in changes {
    if change is :add(heading, _) { is_visible(heading) }
  }
}

pub spec fn removes(changes: [Change], heading: Text, page: Page) -> Bool {
  any change in changes {
    change is :remove(named, pages) and named == heading and pages.has(page)
  }
}

// Some heading's locator is removed from this page.
pub spec fn thins(changes: [Change], page: Page) -> Bool {
  any change in changes { change is :remove(_, pages) and pages.has(page) }
}

pub spec fn deletes(changes: [Change], page: Page) -> Bool {
  any change in changes { change is :delete(range) and range.covers(page) }
}

pub spec fn moves_from(changes: [Change], page: Page) -> Bool {
  any change in changes { change is :move(move) and move.from.covers(page) }
}

pub spec fn moves_to(changes: [Change], page: Page, landing: Page) -> Bool {
  any change in changes { change is :move(move) and move.takes(page, landing) }
}

// No page is in the ranges of two moves.
pub spec fn has_no_clash(changes: [Change]) -> Bool {
  every i in 0..changes.size {
    every j in i + 1..changes.size {
      if changes[i] is :move(earlier) and changes[j] is :move(later) {
        not earlier.meets(later.from)
      }
    }
  }
}
