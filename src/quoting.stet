// Tells the words that a change only quotes from those that it edits, so that a page break among
// its words can stay between the same ones.
import ./changes { Change }
import ./typos { is_typo_fix }
import ./words { Word }

// A word that's only quoted, by its index among the found words and in their replacement.
pub data QuotedWord { found: Size, replacement: Size }

pub spec fn are_within(change: Change, quoted: [QuotedWord]) -> Bool {
  every word in quoted { word.replacement < change.replacement.size }
}

// A quoted word is worth one more if the next is the same too. That only breaks ties, since no
// correction has this many words.
const word_worth = 4_096

// As many words as the two have in common, in the same order.
pub fn quoted_words(change: Change) -> List<QuotedWord> {
  claim are_within(change, result)
  claim never panics
  claim terminates

  var numbers = Map<Text, Int>()
  was = numbered(edit numbers, change.found)
  new = numbered(edit numbers, change.replacement)

  // Item j of row i is the most that the last i found words and the new ones from j on are worth.
  var best: List<List<Int>> = [List.filled(new.size + 1, 0)]
  for done in 0..was.size {
    invariant best.size == done + 1 and every row in best { is_row(row, new.size + 1, done) }

    (below, rest) = (best[done], was[was.size - 1 - done..])
    var row = copy below
    for j in reverse 0..new.size {
      invariant is_row(row, new.size + 1, done + 1)

      row[j] = max(max(below[j], row[j + 1]), below[j + 1] + worth(rest, new[j..]))
    }

    best.push(row)
  }

  var quoted = List<QuotedWord>(), i: Size = 0, j: Size = 0
  while i < was.size and j < new.size {
    (row, below) = (best[was.size - i], best[was.size - i - 1])
    if was[i] == new[j] and row[j] == below[j + 1] + worth(was[i..], new[j..]) {
      quoted.push(QuotedWord { found: i, replacement: j })
      i += 1
      j += 1
    } else if row[j] == below[j] {
      i += 1
    } else {
      j += 1
    }
  }

  quoted
}

spec fn is_row(row: [Int], size: Int, most_quoted: Int) -> Bool {
  row.size == size and every total in row { 0 <= total <= most_quoted * (word_worth + 1) }
}

// Gives each spelling a number, which is quicker to compare.
fn numbered(edit numbers: Map<Text, Int>, words: [Word]) -> List<Int> {
  claim result.size == words.size

  words.map(word => numbers.get_or_insert(word.text, numbers.size))
}

// What it's worth to keep the first of `was` as the first of `new`.
fn worth(was: [Int], new: [Int]) -> Int {
  proved require was.size > 0 and new.size > 0

  if was[0] != new[0] { return 0 }
  if was.size > 1 and new.size > 1 and was[1] == new[1] { word_worth + 1 } else { word_worth }
}

// Where a page break that's after `count` of the found words falls in the replacement. Each quoted
// word stays on its side. Between two of them, the new words take the old ones' places in order,
// and any more follow the last, or go after the break if there's no old one.
pub fn counterpart(change: Change, quoted: [QuotedWord], count: Size) -> Size {
  proved require count <= change.found.size and are_within(change, quoted)
  claim result <= change.replacement.size
  claim if count == change.found.size { result == change.replacement.size }
  claim if is_typo_fix(change) { result == count }
  claim never panics

  Change { found, replacement, .. } = change
  if count == found.size { return replacement.size }

  // A page that's only quoted is unchanged.
  prefix = found.common_prefix(replacement).size
  suffix = found[prefix..].common_suffix(replacement[prefix..]).size
  if count <= prefix { return count }
  if count >= found.size - suffix { return count + replacement.size - found.size }

  last = quoted.last_where(word => word.found < count)
  next = quoted.first_where(word => word.found >= count)
    else QuotedWord { found: found.size, replacement: replacement.size }
  (old_start, new_start) = if last is some(word) {
    (word.found + 1, word.replacement + 1)
  } else {
    (0, 0)
  }

  if old_start < count == next.found { return next.replacement }
  min(new_start + count - old_start, next.replacement)
}
