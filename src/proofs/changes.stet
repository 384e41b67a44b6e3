// Shows that making changes one at a time, in any order, gives the `corrected` paragraph.
part of changes

// A change that hasn't been made finds its words at `new_start`, and replacing them there makes it.
pub proof fn follows_its_words(words: [Word], made: [Change], change: Change) {
  require are_apart(made), is_at(words, change)
  require every other in made { not other.overlaps(change) }

  spec number = change.paragraph()
  spec now = corrected(words, number, made)
  spec start = new_start(change, made)
  spec end = start + change.found.size
  claim 0 <= start and end <= now.size and now[start..end] == change.found
  claim corrected(words, number, made + [change]) == now[..start] + change.replacement + now[end..]

  counts_the_new_words(words, number, made, change.at)
  around(words, made, change, words.size)
}

// A change that has been made has its replacement at `new_start`.
pub proof fn finds_its_replacement(words: [Word], made: [Change], change: Change) {
  require are_apart(made), is_at(words, change), made.has(change)

  spec number = change.paragraph()
  spec now = corrected(words, number, made)
  spec start = new_start(change, made)
  claim 0 <= start < now.size and now[start] == change.replacement[0]

  counts_the_new_words(words, number, made, change.at)
  joins(words, number, made, 0, change.at, words.size)
  joins(words, number, made, change.at, change.at + 1, words.size)
  covered_word(words[change.at], number, change.at, made, change)
}

// Two changes that wait still don't overlap when others have been made.
pub proof fn stay_apart(words: [Word], made: [Change], first: Change, second: Change) {
  require are_apart(made), is_at(words, first), is_at(words, second)
  require first.paragraph() == second.paragraph(), first.end() <= second.at
  require every other in made { not other.overlaps(first) and not other.overlaps(second) }
  claim new_start(first, made) + first.found.size <= new_start(second, made)

  counts_the_new_words(words, first.paragraph(), made, second.at)
  around(words, made, first, second.at)
}

pub proof fn none_changes_nothing(words: [Word], number: Int) {
  claim corrected(words, number, []) == words

  untouched(words, number, [], 0, words.size)
}

pub proof fn leaves_other_paragraphs(words: [Word], number: Int, made: [Change], change: Change) {
  require number != change.paragraph()
  claim corrected(words, number, made + [change]) == corrected(words, number, made)

  outside(words, number, made, change, 0, words.size)
}

// So `corrected` depends only on which changes were made.
pub proof fn order_is_ignored(words: [Word], number: Int, one: [Change], other: [Change]) {
  require are_apart(one), are_apart(other), have_same_changes(one, other)
  claim corrected(words, number, one) == corrected(words, number, other)

  same_between(words, number, one, other, words.size)
}

pub spec fn have_same_changes(one: [Change], other: [Change]) -> Bool {
  (every change in one { other.has(change) }) and every change in other { one.has(change) }
}

proof fn same_between(words: [Word], number: Int, one: [Change], other: [Change], end: Int) {
  require are_apart(one), are_apart(other), have_same_changes(one, other), 0 <= end <= words.size
  claim corrected_between(words, number, one, 0, end)
    == corrected_between(words, number, other, 0, end)
  decreases end

  if end > 0 {
    same_between(words, number, one, other, end - 1)
    if one.first_where(change => covers(change, number, end - 1)) is some(change) {
      covered_word(words[end - 1], number, end - 1, one, change)
    } else {
      free_word(words[end - 1], number, end - 1, other)
    }
  }
}

// `shifted` counts the corrected words before any place that isn't inside a change.
proof fn counts_the_new_words(words: [Word], number: Int, made: [Change], at: Int) {
  require are_apart(made), 0 <= at <= words.size
  require every change in made { change.at == at or not covers(change, number, at) }
  claim corrected_between(words, number, made, 0, at).size == shifted(number, at, made)
  decreases made.size

  if made.last() is some(last) {
    earlier = made[..made.size - 1]
    counts_the_new_words(words, number, earlier, at)
    if last.paragraph() == number and last.at < at {
      around(words, earlier, last, at)
    } else {
      outside(words, number, earlier, last, 0, at)
    }
  } else {
    untouched(words, number, made, 0, at)
  }
}

// With or without one more change, the words on either side of it are the same.
proof fn around(words: [Word], made: [Change], change: Change, end: Int) {
  require change.end() <= end <= words.size
  require every other in made { not other.overlaps(change) }

  spec number = change.paragraph()
  spec before = corrected_between(words, number, made, 0, change.at)
  spec after = corrected_between(words, number, made, change.end(), end)
  claim corrected_between(words, number, made, 0, end)
    == before + words[change.at..change.end()] + after
  claim corrected_between(words, number, made + [change], 0, end)
    == before + change.replacement + after

  joins(words, number, made, 0, change.at, change.end())
  untouched(words, number, made, change.at, change.end())

  joins(words, number, made + [change], 0, change.at, change.end())
  outside(words, number, made, change, 0, change.at)
  inside(words, made, change, change.end())
}

proof fn joins(words: [Word], number: Int, made: [Change], start: Int, middle: Int, end: Int) {
  require 0 <= start <= middle <= end <= words.size
  claim corrected_between(words, number, made, start, end)
    == corrected_between(words, number, made, start, middle)
      + corrected_between(words, number, made, middle, end)
  decreases end

  if middle < end { joins(words, number, made, start, middle, end - 1) }
}

proof fn untouched(words: [Word], number: Int, made: [Change], start: Int, end: Int) {
  require 0 <= start <= end <= words.size
  require every change in made {
    change.paragraph() != number or change.end() <= start or end <= change.at
  }

  claim corrected_between(words, number, made, start, end) == words[start..end]
  decreases end

  if start < end { untouched(words, number, made, start, end - 1) }
}

proof fn outside(words: [Word], number: Int, made: [Change], change: Change, start: Int, end: Int) {
  require 0 <= start <= end <= words.size
  require change.paragraph() != number or change.end() <= start or end <= change.at
  claim corrected_between(words, number, made + [change], start, end)
    == corrected_between(words, number, made, start, end)
  decreases end

  if start < end { outside(words, number, made, change, start, end - 1) }
}

proof fn inside(words: [Word], made: [Change], change: Change, end: Int) {
  require change.at < end <= change.end(), end <= words.size
  claim corrected_between(words, change.paragraph(), made + [change], change.at, end)
    == change.replacement
  decreases end

  if change.at < end - 1 { inside(words, made, change, end - 1) }
}

proof fn free_word(word: Word, number: Int, at: Int, made: [Change]) {
  require every change in made { not covers(change, number, at) }
  claim stand_in(word, number, at, made) == [word]
}

proof fn covered_word(word: Word, number: Int, at: Int, made: [Change], change: Change) {
  require are_apart(made), made.has(change), covers(change, number, at)
  claim stand_in(word, number, at, made)
    == if at == change.at { change.replacement[..] } else { [] }
  decreases made.size

  if made[made.size - 1] != change {
    covered_word(word, number, at, made[..made.size - 1], change)
  }
}

pub proof fn is_apart_from_the_rest(open: [Change], made: [Change], index: Int) {
  require are_apart(open), 0 <= index < open.size
  require every change in made { open.has(change) }
  claim every i in 0..open.size { i == index or open[i] != open[index] }
  claim made.has(open[index]) or every other in made { not other.overlaps(open[index]) }
}
