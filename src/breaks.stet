// Sees a run of pages as one text and its `breaks`, which are the offsets where each page begins
// and where the last one ends.
import ./flow { exercises_stay, same_exercises, whole_text, words_before }
import ./words { has_exercise, Word }

pub fn breaks_of(pages: [List<Word>]) -> List<Size> {
  proved require whole_text(pages).size <= Size.max_items()
  claim result.size == pages.size + 1
  claim every index, offset in result { offset == words_before(pages, index) }
  claim never panics

  var breaks: List<Size> = [0]
  for index, page in pages { breaks.push(breaks[index] + page.size) }
  breaks
}

// The same words with these breaks, unless those are out of order or would move an exercise.
pub fn recut(pages: [List<Word>], words: [Word], breaks: [Size]) -> List<List<Word>>? {
  proved require breaks.size == pages.size + 1
  claim if result is some(new) { whole_text(new) == words and exercises_stay(pages, new) }
  claim never panics

  if breaks[0] != 0 or breaks[pages.size] != words.size { return none }
  var new = List<List<Word>>()
  for index, page in pages {
    part = try words.slice(breaks[index], breaks[index + 1])
    if not have_same_exercises(page, part) { return none }
    new.push(part)
  }

  new
}

pub fn have_same_exercises(one: [Word], other: [Word]) -> Bool {
  claim result == same_exercises(one, other)
  claim never panics

  exercises_in(one) == exercises_in(other)
}

fn exercises_in(words: [Word]) -> Set<Int> {
  claim every number: Int { result.has(number) == has_exercise(words, number) }

  var numbers = Set<Int>()
  for word in words {
    if word.is_in_exercise() { numbers.add(word.paragraph.number) }
  }

  numbers
}
