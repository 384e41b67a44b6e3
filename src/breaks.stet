// Sees a run of pages as one text and its `breaks`, which are the offsets where each page begins
// and where the last one ends.
import ./flow { whole_text, words_before }
import ./words { Word }

pub spec fn offsets_of(pages: [List<Word>]) -> [Int] {
  range_list(0, pages.size + 1).map(index => words_before(pages, index))
}

pub spec fn are_breaks_of(pages: [List<Word>], breaks: [Size]) -> Bool {
  breaks.size == pages.size + 1
    and breaks[0] == 0
    and every index, page in pages { breaks[index + 1] == breaks[index] + page.size }
}

pub fn breaks_of(pages: [List<Word>]) -> List<Size> {
  proved require whole_text(pages).size <= Size.max_items()
  claim are_breaks_of(pages, result)
  claim every index, offset in result {
    offset == words_before(pages, index) <= whole_text(pages).size
  }

  claim never panics

  var breaks: List<Size> = [0]
  for index, page in pages { breaks.push(breaks[index] + page.size) }
  breaks
}

pub spec fn can_cut(words: [Word], breaks: [Int]) -> Bool {
  breaks.first() == 0
    and breaks.last() == words.size
    and every index in 1..breaks.size { 0 <= breaks[index - 1] <= breaks[index] <= words.size }
}

pub fn can_be_cut(words: [Word], breaks: [Int]) -> Bool {
  claim result == can_cut(words, breaks)

  breaks.first() == 0 and breaks.last() == words.size and breaks.is_sorted()
}

// Gives each page its part of `words`.
pub fn cut(words: [Word], breaks: [Int], edit pages: [List<Word>]) {
  proved require breaks.size == pages.size + 1 and can_cut(words, breaks)
  claim every index, page in pages { page == words[breaks[index]..breaks[index + 1]] }
  claim whole_text(pages) == words and offsets_of(pages) == breaks
  claim never panics

  for index in 0..pages.size {
    invariant every done in 0..=index { whole_text(pages[..done]) == words[..breaks[done]] }

    pages[index] = words[breaks[index]..breaks[index + 1]]
  }
}
