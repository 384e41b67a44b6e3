// Shows where a paragraph is in a text whose paragraphs are in order.
part of books

proof fn is_one_run(text: [Word], number: Int, start: Int, end: Int) {
  require 0 <= start <= end <= text.size
  require every i in 0..start { text[i].paragraph.number < number }
  require every i in start..end { text[i].paragraph.number == number }
  require every i in end..text.size { text[i].paragraph.number > number }
  claim start == paragraph_start(text, number) and text[start..end] == paragraph_in(text, number)
}

// A word of this paragraph, with `at` others of it earlier in the text, is where `offset_of` says.
pub proof fn counts_to_offset(text: [Word], number: Int, offset: Int) {
  require is_in_order(text), 0 <= offset < text.size, text[offset].paragraph.number == number
  claim offset == paragraph_start(text, number) + paragraph_in(text[..offset], number).size
}

pub proof fn finds_the_words(text: [Word], change: Change) {
  require is_in_order(text), is_at(paragraph_in(text, change.paragraph()), change)
  claim has_found_at(text, offset_of(text, change), change)

  paragraph_is_a_slice(text, change.paragraph())
}

proof fn paragraph_is_a_slice(text: [Word], number: Int) {
  require is_in_order(text)

  spec start = paragraph_start(text, number)
  spec end = start + paragraph_in(text, number).size
  claim 0 <= start and end <= text.size and text[start..end] == paragraph_in(text, number)

  first = text.find_where(word => word.paragraph.number >= number) else text.size
  last = text.find_where(word => word.paragraph.number > number) else text.size
  is_one_run(text, number, first, last)
}

// `moved` is `change`, where its words are now. Replacing them there adds it to those made.
pub proof fn corrects_one_more(
  printed_words: [Word],
  made: [Change],
  now: [Word],
  change: Change,
  moved: Change,
) {
  require is_corrected(printed_words, made, now), are_apart(made)
  require is_at(paragraph_in(printed_words, change.paragraph()), change)
  require every other in made { not other.overlaps(change) }
  require changes.is_moved(change, made, moved)
  claim is_at(paragraph_in(now, moved.paragraph()), moved)
  claim is_corrected(printed_words, made + [change], replaced_at(now, offset_of(now, moved), moved))

  changes.follows_its_words(paragraph_in(printed_words, change.paragraph()), made, change)
  finds_the_words(now, moved)
  offset = offset_of(now, moved)
  next = replaced_at(now, offset, moved)
  counts_to_offset(now, moved.paragraph(), offset)
  prove every number: Int {
    paragraph_in(next, number)
      == corrected(paragraph_in(printed_words, number), number, made + [change])
  } by {
    replaces_in_one_paragraph(now, offset, moved, number)
    if number != change.paragraph() {
      changes.leaves_other_paragraphs(paragraph_in(printed_words, number), number, made, change)
    }
  }
}

proof fn replaces_in_one_paragraph(text: [Word], offset: Int, change: Change, number: Int) {
  require has_found_at(text, offset, change)

  spec was = paragraph_in(text, number)
  spec at = paragraph_in(text[..offset], number).size
  claim if number == change.paragraph() { has_found_at(was, at, change) }
  claim paragraph_in(replaced_at(text, offset, change), number)
    == if number == change.paragraph() { replaced_at(was, at, change) } else { was }

  rest = text[offset + change.found.size..]
  in_three_parts(text[..offset], change.replacement, rest, change.paragraph(), number)
}

proof fn in_three_parts(first: [Word], middle: [Word], last: [Word], its_number: Int, number: Int) {
  require every word in middle { word.paragraph.number == its_number }
  claim paragraph_in(first + middle + last, number)
    == paragraph_in(first, number)
      + (if number == its_number { middle } else { [] })
      + paragraph_in(last, number)

  if number == its_number { filter_all(middle, word => word.paragraph.number == number) }
}

pub proof fn by_page_is_the_text(book: [Page]) {
  claim flow.whole_text(words_by_page(book)) == words_in(book)
}

pub spec fn has_start(text: [Word], change: Change, made: [Change]) -> Bool {
  0 <= changes.new_start(change, made) < paragraph_in(text, change.paragraph()).size
}

pub proof fn starts_in_its_paragraph(
  printed_words: [Word],
  made: [Change],
  now: [Word],
  change: Change,
) {
  require is_corrected(printed_words, made, now), are_apart(made)
  require is_at(paragraph_in(printed_words, change.paragraph()), change)
  require made.has(change) or every other in made { not other.overlaps(change) }
  claim has_start(now, change, made)

  words = paragraph_in(printed_words, change.paragraph())
  if made.has(change) {
    changes.finds_its_replacement(words, made, change)
  } else {
    changes.follows_its_words(words, made, change)
  }
}

pub proof fn starts_uncorrected(text: [Word]) {
  require is_in_order(text)
  claim is_corrected(text, [], text)

  prove every number: Int {
    corrected(paragraph_in(text, number), number, []) == paragraph_in(text, number)
  } by {
    changes.none_changes_nothing(paragraph_in(text, number), number)
  }
}
