// Makes a change to the words of a book's pages, with no thought for whether they then fit.
import ./changes { Change }
import ./flow { exercises_stay, same_exercises, whole_text }
import ./words { Word }

// Where a change's words are. These are indexes, and `start` is among the first page's words.
pub data Place { first_page: Size, last_page: Size, start: Size }

pub fn place_of(pages: [List<Word>], change: Change) -> Place {
  (first_page, start) = position(pages, change.paragraph(), change.at)
  (last_page, _) = position(pages, change.paragraph(), change.end() - 1)
  Place { first_page, last_page, start }
}

// The index of the page that has this word of the paragraph, and its index on that page.
pub fn position(pages: [List<Word>], paragraph: Int, at: Size) -> (Size, Size) {
  var left = at
  for index, page in pages {
    start = page.partition_point(word => word.paragraph.number < paragraph)
    end = page.partition_point(word => word.paragraph.number <= paragraph)
    if left < end - start { return (index, start + left) }
    left -= end - start
  }

  panic("an open correction's words are in the book")
}

// `pages` has to include all those that the change's words are on.
pub fn splice(edit pages: [List<Word>], first_page: Size, start: Size, change: Change) {
  claim exercises_stay(old pages, pages)

  var done: Size = 0
  for index in first_page..pages.size {
    at = if index == first_page { start } else { 0 }
    end = min(done + pages[index].size - at, change.found.size)
    splice_part(edit pages[index], at, change, done, end)
    if end == change.found.size { return }
    done = end
  }

  panic("the change ends on one of these pages")
}

// Replaces the found words from `first` to `end`, which this page has at `at`.
fn splice_part(edit page: List<Word>, at: Size, change: Change, first: Size, end: Size) {
  claim same_exercises(old page, page)

  removed = change.found[first..end]
  added = change.replacement[counterpart(change, first)..counterpart(change, end)]
  if page[at..at + removed.size] != removed { panic("a correction follows its words") }
  if change.found[0].is_in_exercise() and removed.size < change.found.size {
    panic("an exercise is on one page")
  }

  page = page[..at] + added + page[at + removed.size..]
}

// Where a page break that's after `count` of the found words falls in the replacement. The words
// that the two share at either end stay on their own side of it, so a page that's only quoted is
// unchanged.
fn counterpart(change: Change, count: Size) -> Size {
  Change { found, replacement, .. } = change
  if count == found.size { return replacement.size }

  shorter = min(found.size, replacement.size)
  var prefix = 0, suffix = 0
  while prefix < shorter and found[prefix] == replacement[prefix] { prefix += 1 }
  while prefix + suffix < shorter
      and found[found.size - 1 - suffix] == replacement[replacement.size - 1 - suffix] {
    suffix += 1
  }

  if count <= prefix { return count }
  if count >= found.size - suffix { return count + replacement.size - found.size }
  min(count, replacement.size - suffix)
}
