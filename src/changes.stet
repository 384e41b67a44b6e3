// A correction's change to the text, which replaces one run of a paragraph's words with another.
part proofs/changes

import ./layouts { Layout }
import ./words { each_fits, Word }

// `at` counts the paragraph's words before the change, as they are in the latest printing.
pub data Change { at: Size, found: List<Word>, replacement: List<Word> }
  where found.size > 0
    and replacement.size > 0
    and found.all(word => word.paragraph == found[0].paragraph)
    and replacement.all(word => word.paragraph == found[0].paragraph)

pub fn Change.paragraph(self) -> Int { @found[0].paragraph.number }
pub fn Change.end(self) -> Int { @at + @found.size }

// The paragraph has the change's words, at the place that the change gives.
pub spec fn is_at(paragraph: [Word], change: Change) -> Bool {
  change.end() <= paragraph.size and paragraph[change.at..change.end()] == change.found
}

pub spec fn are_apart(changes: [Change]) -> Bool {
  every j in 0..changes.size {
    every i in 0..j { not changes[i].overlaps(changes[j]) }
  }
}

// What the words of paragraph `number` become with these changes. It goes by the old words alone,
// one at a time, so it shares no counting with the code that makes the changes.
pub spec fn corrected(words: [Word], number: Int, made: [Change]) -> [Word] {
  corrected_between(words, number, made, 0, words.size)
}

spec fn corrected_between(
  words: [Word],
  number: Int,
  made: [Change],
  start: Int,
  end: Int,
) -> [Word] {
  decreases end

  if not (0 <= start < end <= words.size) { return [] }
  corrected_between(words, number, made, start, end - 1)
    + stand_in(words[end - 1], number, end - 1, made)
}

// A change's first word gives way to its replacement, and its other words to nothing.
spec fn stand_in(word: Word, number: Int, at: Int, made: [Change]) -> [Word] {
  change = made.last() else return [word]
  if not covers(change, number, at) { return stand_in(word, number, at, made[..made.size - 1]) }
  if at == change.at { change.replacement } else { [] }
}

spec fn covers(change: Change, number: Int, at: Int) -> Bool {
  change.paragraph() == number and change.at <= at < change.end()
}

// Where a paragraph's word is once these changes have been made.
pub spec fn shifted(number: Int, at: Int, made: [Change]) -> Int {
  at + made.sum(other => {
    is_earlier = other.paragraph() == number and other.at < at
    if is_earlier { other.replacement.size - other.found.size } else { 0 }
  })
}

pub spec fn new_start(change: Change, made: [Change]) -> Int {
  shifted(change.paragraph(), change.at, made)
}

pub spec fn is_moved(change: Change, made: [Change], moved: Change) -> Bool {
  moved.at == new_start(change, made)
    and moved.found == change.found
    and moved.replacement == change.replacement
}

pub type Unplaced = not_found | ambiguous | no_change

pub fn locate(paragraph: [Word], found: [Word], replacement: [Word]) -> Change {
  require found.size > 0 and replacement.size > 0
  claim if succeeds { result.found == found and result.replacement == replacement }
  claim if succeeds { is_at(paragraph, result) }

  if found == replacement { fail Unplaced.no_change }
  var place: Size? = none
  for at in 0..=paragraph.size - found.size {
    if paragraph[at..at + found.size] != found { continue }
    if place is not none { fail Unplaced.ambiguous }
    place = at
  }

  at = place else fail Unplaced.not_found
  Change { at, found, replacement }
}

pub fn Change.can_be_made(self, layout: Layout, paragraph: [Word]) -> Bool {
  claim result == (is_at(paragraph, self) and each_fits(layout, @replacement))

  @end() <= paragraph.size
    and paragraph[@at..@end()] == @found
    and @replacement.all(word => word.width <= layout.line_width)
}

pub fn Change.overlaps(self, other: Change) -> Bool {
  claim result == any at in @at..@end() { covers(other, @paragraph(), at) }

  spec first = max(@at, other.at)
  prove if @paragraph() == other.paragraph() and @at < other.end() and other.at < @end() {
    @at <= first < @end() and covers(other, @paragraph(), first)
  }

  @paragraph() == other.paragraph() and @at < other.end() and other.at < @end()
}

// The same change, for the text in which these others have been made. None may overlap it.
pub fn Change.after(self, made: [read Change]) -> Change {
  spec others = made.map(other => other)
  proved require 0 <= new_start(self, others) <= Size.max_items()
  claim never panics
  claim is_moved(self, others, result)

  var at = i128(@at)
  for index, other in made {
    invariant at == shifted(@paragraph(), @at, others[..index])

    if other.paragraph() == @paragraph() and other.at < @at {
      at += other.replacement.size - other.found.size
    }
  }

  Change { ..self, at: Size(at) }
}
