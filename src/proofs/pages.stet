// Shows that a first printing has its paragraphs in order.
part of pages

proof fn numbered_are_in_order(paragraphs: [List<Word>]) {
  require are_numbered(paragraphs)
  claim is_in_order(paragraphs.flat_map(words => words))
  claim every word in paragraphs.flat_map(words => words) {
    word.paragraph.number <= paragraphs.size
  }

  decreases paragraphs.size

  if paragraphs.last() is some(last) {
    earlier = paragraphs[..paragraphs.size - 1]
    numbered_are_in_order(earlier)
  }
}
