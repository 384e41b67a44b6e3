// A correction's change to the text, which replaces one run of a paragraph's words with another.
import ./words { Word }

// `at` counts the paragraph's words before the change, as they are in the latest printing.
pub data Change { at: Size, found: List<Word>, replacement: List<Word> }
  where found.size > 0
    and replacement.size > 0
    and found.all(word => word.paragraph == found[0].paragraph)
    and replacement.all(word => word.paragraph == found[0].paragraph)

pub fn Change.paragraph(self) -> Int { @found[0].paragraph.number }
pub fn Change.end(self) -> Int { @at + @found.size }

pub type Unplaced = not_found | ambiguous | no_change

pub fn locate(paragraph: [Word], found: [Word], replacement: [Word]) -> Change {
  require found.size > 0 and replacement.size > 0
  claim if succeeds { result.found == found and result.replacement == replacement }
  claim if succeeds {
    result.end() <= paragraph.size and paragraph[result.at..result.end()] == found
  }

  if found == replacement { fail Unplaced.no_change }
  var place: Size? = none
  for at in 0..=paragraph.size - found.size {
    if paragraph[at..at + found.size] != found { continue }
    if place is not none { fail Unplaced.ambiguous }
    place = at
  }

  at = place else fail Unplaced.not_found
  Change { at, found, replacement }
}

pub fn Change.overlaps(self, other: Change) -> Bool {
  @paragraph() == other.paragraph() and @at < other.end() and other.at < @end()
}

// The same change, for the text in which these others have been made. None may overlap it.
pub fn Change.after(self, made: [Change]) -> Change {
  shift = made.sum(other => {
    is_earlier = other.paragraph() == @paragraph() and other.at < @at
    if is_earlier { other.replacement.size - other.found.size } else { 0 }
  })

  Change { ..self, at: @at + shift }
}
