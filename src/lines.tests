import ./layouts { Spacing }
import ./samples { prose, shown, small_layout }

test "lines are justified, apart from a paragraph's last" {
  lines = break_lines(small_layout(), prose("aa bb cc dd ee ff"), 9)
  expect shown(lines) == "aa bb cc / dd ee ff"
  expect lines.map(line => (line.space, line.width())) == [(17, 94), (15, 90)]
}

test "a paragraph that runs on is justified to its end, as far as the loosest space allows" {
  lines = break_lines(small_layout(), prose("aa bb cc dd ee"), 9, runs_on: true)
  expect lines.map(line => line.space) == [17, 30]
}

test "only as many lines are tightened as it takes" {
  lines = break_lines(small_layout(), prose("aa bb cc dd ee ff gg"), 2)
  expect shown(lines) == "aa bb cc / dd ee ff gg"
  expect lines.map(line => (line.space, line.width())) == [(17, 94), (5, 95)]
}

test "a line is tightened or loosened to get back to an old break" {
  // Three letters can fill a line here, but two can't.
  layout = Layout { ..small_layout(), space: Spacing { tightest: 5, normal: 15, loosest: 40 } }
  words = prose("a b c d e f g")
  expect shown(break_lines(layout, words, 2)) == "a b c d / e f g"
  expect shown(break_lines(layout, words, 2, [3, 7])) == "a b c / d e f g"
  expect shown(break_lines(layout, words, 2, [6, 7])) == "a b c d e f / g"
  expect shown(break_lines(layout, words, 2, [2, 7])) == "a b c / d e f g"
}

test "one unit too many takes another line" {
  words = prose("aa bb cc dd")
  expect fewest_lines(small_layout(), words) == 1
  expect fewest_lines(Layout { ..small_layout(), line_width: 94 }, words) == 2
}

type Length = Int where 1 <= it <= 9

// Tries every break.
fn fewest_by_search(lengths: [Length]) -> Int {
  var best: List<Int> = [0]
  for end in 1..=lengths.size {
    var fewest = end
    for start in 0..end {
      if 10 * lengths[start..end].sum() + 5 * (end - start - 1) <= 95 {
        fewest = min(fewest, best[start] + 1)
      }
    }

    best.push(fewest)
  }

  best[lengths.size]
}

test "no way of breaking takes fewer lines" (first: Length, rest: List<Length>) {
  lengths = [first] + rest
  words = prose(lengths.map(length => "a".repeat(length)).join(" "))
  expect fewest_lines(small_layout(), words) == fewest_by_search(lengths)
}
