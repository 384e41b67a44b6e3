import ./samples { prose, small_layout }

fn swapped(found: Str, replacement: Str) -> Size? {
  swapped_word(Change { at: 0, found: prose(found), replacement: prose(replacement) })
}

test "a typo fix swaps one word, and may quote others on either side" {
  expect swapped("a", "x") == 0 and swapped("a b", "x b") == 0
  expect swapped("a b c d", "a b x d") == 2 and swapped("a a b", "a b b") == 1
  for other in ["a b c", "x b y", "b a c", "a b", "a b c d", "a x x c", "a bc"] {
    expect swapped("a b c", other) is none
  }
}

// Returns none if the line is left with its old words.
fn new_space(printed: Str, space: Int, fixed: Str, is_last: Bool = false) -> Int? {
  words = prose(fixed)
  next: Paragraph? = if is_last { none } else { words[0].paragraph }
  line = Line { words: prose(printed), space }
  mended = mend_line(small_layout(), line, words, Next { printed: next, new: next })
  if mended.words == words { mended.space } else { none }
}

test "only a full line with a fix is spaced again" {
  expect new_space("aa bb cc", 17, "aa b cc") == 22
  expect new_space("aa bb cc", 17, "aa bbb cc") == 12
  expect new_space("aa bb cc", 16, "aa b cc") == 16
  expect new_space("aa bb cc", 17, "aa b cc", is_last: true) == 17
  expect new_space("aaaaaaaaa", 30, "a") == 30
}

test "a line that a fix would make too wide takes the widest space that fits" {
  expect new_space("aa bb", 25, "aa bbbbb") == 25
  expect new_space("aa bb", 26, "aa bbbbb", is_last: each(false, true)) == 25
  expect new_space("aa bb", 25, "aa bbbbbbb") == 5
  expect new_space("aa bb", 25, "aa bbbbbbbb") is none
}
