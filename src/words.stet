// Turns what people write into measured words, which are all that the typesetting sees.
import json { Json }
import unicode
import ./layouts { Layout, Width }

pub type Kind = prose | exercise
pub Kind is Json

// Paragraphs are numbered from 1, and keep their numbers in every printing of an edition.
pub data Paragraph { number: Int, kind: Kind }

pub data Word { text: Text, width: Width, paragraph: Paragraph }

pub fn Word.is_in_exercise(self) -> Bool { @paragraph.kind is :exercise }

pub spec fn has_exercise(words: [Word], number: Int) -> Bool {
  any word in words {
    word.paragraph.kind is :exercise and word.paragraph.number == number
  }
}

pub spec fn each_fits(layout: Layout, words: [Word]) -> Bool {
  every word in words { word.width <= layout.line_width }
}

// Each new word could stand in the old one's place.
pub spec fn are_no_wider(was: [Word], new: [Word]) -> Bool {
  new.size == was.size and every at in 0..new.size {
    new[at].width <= was[at].width and new[at].paragraph == was[at].paragraph
  }
}

pub type Unsettable = blank | no_width(Char) | too_wide(word_number: Int)

// The word's width is the sum of the widths that the edition gives its characters.
pub spec fn is_measured(layout: Layout, word: Word) -> Bool {
  characters = word.text.chars.remaining()
  has_widths(layout, characters) and word.width == total_width(layout, characters)
}

pub spec fn all_measured(layout: Layout, words: [Word]) -> Bool {
  every word in words { is_measured(layout, word) }
}

spec fn has_widths(layout: Layout, characters: [Char]) -> Bool {
  every c in characters { layout.width_of(c) is not none }
}

spec fn total_width(layout: Layout, characters: [Char]) -> Int {
  characters.sum(c => layout.width_of(c) else 0)
}

pub fn Word.has_true_width(self, layout: Layout) -> Bool {
  claim result == is_measured(layout, self)

  (width_of(layout, @text) catch _ { return false }) == @width
}

// The edition has a width for each of these characters.
pub fn can_measure(layout: Layout, spelling: Str) -> Bool {
  _ = width_of(layout, spelling) catch _ { return false }
  true
}

// Returns at least one word, and each fits on a line by itself.
pub fn measure(layout: Layout, text: Str, paragraph: Paragraph) -> List<Word> {
  claim if succeeds {
    result.size > 0
      and each_fits(layout, result)
      and every word in result { word.paragraph == paragraph }
  }

  claim if succeeds { all_measured(layout, result) }
  claim if succeeds { result.map(word => word.text[..]) == split(text) }

  var words = List<Word>()
  for index, spelling in split(text) {
    width = width_of(layout, spelling)
    if width > layout.line_width { fail Unsettable.too_wide(index + 1) }
    words.push(Word { text: spelling, width, paragraph })
  }

  if words.is_empty() { fail Unsettable.blank }
  words
}

fn width_of(layout: Layout, spelling: Str) -> Int {
  claim succeeds == has_widths(layout, spelling.chars.remaining())
  claim if succeeds { result == total_width(layout, spelling.chars.remaining()) }

  var width = 0, character = ""
  for c in spelling.chars {
    invariant has_widths(layout, _rest.chars.remaining())
      == has_widths(layout, spelling.chars.remaining())
    invariant width + total_width(layout, _rest.chars.remaining())
      == total_width(layout, spelling.chars.remaining())

    // This is `layout.width_of(c)`, without making a new text for each character.
    character.clear()
    character.push_char(c)
    width += layout.widths.get(character) else fail Unsettable.no_width(c)
  }

  width
}

// Only ASCII white space separates words, so a no-break space holds two together. Ethiopic text may
// have no spaces at all, so a word also ends at a wordspace (፡) or a stop that a letter follows.
// That leaves a time such as 2፡30 whole.
pub fn split(text: Str) -> List<Str> {
  var spellings = List<Str>()
  for run in text.words() {
    var start = 0, follows_mark = false
    for (at, c) in unicode.char_indices(run) {
      if follows_mark and unicode.is_letter(c) {
        spellings.push(run[start..at])
        start = at
      }

      follows_mark = c is '፡'..='፨'
    }

    spellings.push(run[start..])
  }

  spellings
}

pub fn joined(words: [Word]) -> Text { words.map(word => word.text[..]).join(" ") }
