// An open change, with what's worked out about it from the last printing before any word moves.
import ./books { are_placed, is_in_order, offset_of }
import ./breaks { breaks_of }
import ./changes { Change }
import ./flow { Obstacle, whole_text }
import ./layouts { Layout }
import ./quoting { QuotedWord }
import ./splicing
import ./typos { Fix, is_fix_if_typo }
import ./words { Word }

pub data Candidate {
  change: read Change,
  start: Size,               // Its offset in the printed text.
  quoted: List<QuotedWord>,  // The words that it doesn't edit.
  fix: Fix?,                 // Its new word and that word's place, if it's a typo fix.
  obstacle: Obstacle?,       // What stopped it at its last turn.
}

pub fn Candidate.end(self) -> Int { @start + @change.found.size }
pub fn Candidate.added_words(self) -> Int { @change.replacement.size - @change.found.size }

pub spec fn Candidate.is_true_to(self, printed_text: [List<Word>]) -> Bool {
  @start == offset_of(whole_text(printed_text), @change)
    and quoting.are_within(@change, @quoted)
    and is_fix_if_typo(printed_text, @change, @fix)
}

pub spec fn changes_of(candidates: [Candidate]) -> [Change] { candidates.map(each => each.change) }

// Returns them in the order that they take turns. Those that shorten the text go first, since the
// others may need the room that they free. The rest go oldest first.
pub fn line_up(layout: Layout, printed_text: [List<Word>], open: [Change]) -> List<Candidate> {
  from open
  proved require is_in_order(whole_text(printed_text))
    and are_placed(layout, whole_text(printed_text), open)
  proved require whole_text(printed_text).size <= Size.max_items()
  claim is_permutation(changes_of(result), open)
  claim every candidate in result { candidate.is_true_to(printed_text) }
  claim never panics

  printed_breaks = breaks_of(printed_text)
  var candidates = List.filled_by(open.size, index => {
    change = open[index]
    (page, at) = splicing.position(printed_text, change.paragraph(), change.at)
    Candidate {
      change,
      start: printed_breaks[page] + at,
      quoted: quoting.quoted_words(change),
      fix: typos.fix_for(printed_text, change),
      obstacle: none,
    }
  })

  prove changes_of(candidates) == open
  candidates.sort_by(candidate => min(added_width(layout, candidate.change), 0))
  candidates
}

fn added_width(layout: Layout, change: Change) -> i128 {
  length_of(layout, change.replacement) - length_of(layout, change.found)
}

fn length_of(layout: Layout, words: [Word]) -> i128 {
  claim 0 <= result <= words.size * 20_000_000
  claim never panics

  words.sum(word => i128(word.width + layout.space.tightest))
}
