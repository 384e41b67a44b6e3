import ./samples { small_layout, words_of }
import ./words

const one_line: [MaxLines] = [1, 1]

// Cuts the paragraphs' words into pages of these sizes, and shares them out.
fn after_sharing(limits: [MaxLines], texts: [Str], sizes: [Size]) -> Text {
  var rest = words_of(texts), pages = List<List<Word>>()
  for size in sizes {
    pages.push(copy rest[..size])
    rest.remove_range(0, size)
  }

  if share_out(small_layout(), limits, edit pages) is some(obstacle) { return obstacle.name }
  pages.map(page => words.joined(page)).join(" | ")
}

test "only the words that don't fit cross a page break" {
  text = "aa bb cc dd ee ff gg"
  expect after_sharing(one_line, [text], [3, 4]) == "aa bb cc | dd ee ff gg"
  expect after_sharing(one_line, [text], [5, 2]) == "aa bb cc dd | ee ff gg"
  expect after_sharing(one_line, [text], [2, 5]) == "aa bb cc | dd ee ff gg"
  expect after_sharing(one_line, ["{text} hh ii"], [5, 4]) == "no_room"
}

test "prose gives way on whichever side of an exercise it can" {
  two_lines: [MaxLines] = [2, 2, 2]
  expect after_sharing(two_lines, ["aa", "*11", "bb"], [0, 3, 0]) == " | aa 11 | bb"
  expect after_sharing(two_lines, ["aa", "bb", "*11"], [0, 3, 0]) == "aa | bb 11 | "
  expect after_sharing(two_lines, ["*11", "aa", "*22"], [0, 3, 0]) == "exercise_would_move"
}

test "each page takes only its own number of lines, and prose crosses one that has none" {
  text = "aa bb cc dd ee ff gg hh ii"
  expect after_sharing([1, 0, 2], [text], [6, 0, 3]) == "aa bb cc dd |  | ee ff gg hh ii"
  expect after_sharing([2, 0, 1], [text], [3, 0, 6]) == "aa bb cc dd ee |  | ff gg hh ii"
  expect after_sharing([1, 0, 1], [text], [6, 0, 3]) == "no_room"
}

type Length = Int where 1 <= it <= 9
type Small = Int where 0 <= it <= 12
type Limit = Int where 0 <= it <= 5

// Tries every pair of page breaks.
fn can_be_shared(layout: Layout, limits: [MaxLines], all: [Word], first: Int, second: Int) -> Bool {
  for a in 0..=all.size {
    for b in a..=all.size {
      crossing = all[min(a, first)..max(a, first)] + all[min(b, second)..max(b, second)]
      if crossing.any(word => word.is_in_exercise()) { continue }
      needed = [all[..a], all[a..b], all[b..]].map(page => {
        page.chunks_by(word => word.paragraph).sum(passage => lines.fewest_lines(layout, passage))
      })

      if [0, 1, 2].all(index => needed[index] <= limits[index]) { return true }
    }
  }

  false
}

test "it only gives up if no page breaks would do" (
  paragraphs: [(Small, [Length; 3]); 4],
  one: Small,
  other: Small,
  drawn_limits: [Limit; 3],
) {
  texts = paragraphs.map(((kind, lengths)) => {
    (if kind % 4 == 1 { "*" } else { "" }) + lengths.map(length => "a".repeat(length)).join(" ")
  })

  all = words_of(texts.map(text => text[..]))
  (first, second) = (min(one, other), max(one, other))
  var pages = [copy all[..first], copy all[first..second], copy all[second..]]
  limits: List<MaxLines> = if each(false, true) {
    drawn_limits.map(limit => MaxLines(limit))
  } else {
    [3, 3, 3]
  }

  expect (share_out(small_layout(), limits, edit pages) is none)
    == can_be_shared(small_layout(), limits, all, first, second)
}
