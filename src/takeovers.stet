// Takes over a book that was printed elsewhere, line for line, or lists the mistakes in it.
part proofs/takeovers

import json { Json, RawJson }
import ./books { exercises_are_whole, is_in_order, words_by_page }
import ./layouts { Layout, MaxLines, Width }
import ./lines { Line, words_on }
import ./pages { Page, words_in }
import ./words { all_measured, Kind, Paragraph, Word }

const max_problems = 100

// A line's `width` and a page's `number` are ignored, so that pages can be sent as they were read.
pub data SentLine { paragraph: Int, kind: Kind = :prose, text: Text, space: Int?, width: RawJson? }
pub data SentPage { lines: List<SentLine> = [], max_lines: MaxLines?, number: RawJson? }
pub SentLine is Json
pub SentPage is Json { null_is_none = false }

// A line is only given the first of these that applies.
pub type Fault =
  | blank
  | no_width
  | bad_space
  | too_wide
  | out_of_order
  | exercise_split
  | too_many_lines

pub data Problem { page: Int, line: Int, error: Fault }
pub Problem is Json

pub data BadPages { problems: List<Problem> }

pub spec fn is_as_sent(sent: [SentPage], book: [Page]) -> Bool {
  book.size == sent.size
    and every index in 0..book.size { is_page_as_sent(sent[index], book[index]) }
}

spec fn is_page_as_sent(sent: SentPage, page: Page) -> Bool {
  page.max_lines == sent.max_lines
    and page.lines.size == sent.lines.size
    and every index in 0..page.lines.size { is_line_as_sent(sent.lines[index], page.lines[index]) }
}

spec fn is_line_as_sent(sent: SentLine, line: Line) -> Bool {
  line.words.map(word => word.text[..]) == words.split(sent.text)
    and (every word in line.words {
      word.paragraph.number == sent.paragraph and word.paragraph.kind == sent.kind
    })
    and if sent.space is some(space) { line.space == space }
}

pub fn take_over(layout: Layout, sent: [SentPage]) -> List<Page> {
  require sent.all(page => (page.max_lines else 0) <= layout.lines_per_page)
  claim if succeeds {
    is_as_sent(sent, result) and all_measured(layout, words_in(result))
  }

  claim if succeeds {
    is_in_order(words_in(result)) and exercises_are_whole(words_by_page(result))
  }

  claim if succeeds {
    every page in result { pages.is_allowed(layout, page) }
  }

  var book = List<Page>(), problems = List<Problem>(), previous: Paragraph? = none
  for index in 0..sent.size {
    invariant if problems.is_empty() {
      is_as_sent(sent[..index], book)
        and is_sound_so_far(book, previous)
        and all_measured(layout, words_in(book))
        and every page in book { pages.is_allowed(layout, page) }
    }

    spec before = previous
    page = take_page(layout, sent, index, edit previous, edit problems)
    proof one_more_page(book, before, page, previous)
    book.push(page)
  }

  if not problems.is_empty() { fail BadPages { problems } }
  book
}

// Leaves out each faulty line, and adds it to `problems`. `previous` is the paragraph of the last
// line that was sent before.
fn take_page(
  layout: Layout,
  sent: [SentPage],
  index: Size,
  edit previous: Paragraph?,
  edit problems: List<Problem>,
) -> Page {
  proved require index < sent.size and (sent[index].max_lines else 0) <= layout.lines_per_page
  claim problems.size >= (old problems).size
  claim all_measured(layout, words_on(result.lines))
  claim if problems.is_empty() {
    is_page_as_sent(sent[index], result)
      and pages.is_allowed(layout, result)
      and leads_to(old previous, words_on(result.lines), previous)
  }

  var page = Page { lines: [], max_lines: sent[index].max_lines }
  for at, line in sent[index].lines {
    invariant all_measured(layout, words_on(page.lines))
    invariant if problems.is_empty() {
      page.lines.size == at
        and leads_to(old previous, words_on(page.lines), previous)
        and if at == 0 {
          previous == old previous
        } else {
          previous is some(last) and may_follow(old previous, last)
        }
    }

    is_justified = next_line(sent, index, at)?.paragraph == line.paragraph
    {
      set = set_line(layout, line, is_justified)
      check_place(line.its_paragraph(), previous, at, page.line_limit(layout))
      page.lines.push(set)
    } catch error {
      if problems.size < max_problems {
        problems.push(Problem { page: index + 1, line: at + 1, error })
      }
    }

    previous = line.its_paragraph()
  }

  page
}

fn SentLine.its_paragraph(self) -> Paragraph { Paragraph { number: @paragraph, kind: @kind } }

// The line after this one, on whichever page it is.
fn next_line(sent: [SentPage], page: Size, at: Size) -> read SentLine? {
  sent[page].lines.get(at + 1)
    else sent[page + 1..].first_where(later => not later.lines.is_empty())?.lines.first()
}

fn set_line(layout: Layout, sent: SentLine, is_justified: Bool) -> Line {
  claim if succeeds { is_line_as_sent(sent, result) }
  claim if succeeds {
    lines.is_allowed(layout, result) and all_measured(layout, result.words)
  }

  spellings = words.split(sent.text)
  if spellings.is_empty() { fail Fault.blank }
  if not spellings.all(spelling => words.can_measure(layout, spelling)) { fail Fault.no_width }

  space = sent.space else layout.space.tightest
  if not (layout.space.tightest <= space <= layout.space.loosest) { fail Fault.bad_space }

  // All that's left for `measure` to refuse is a word that's wider than a line.
  measured = words.measure(layout, sent.text, sent.its_paragraph()) catch _ { fail Fault.too_wide }
  line = Line { words: measured, space }
  if line.width() > layout.line_width { fail Fault.too_wide }
  if sent.space is none { lines.spaced(layout, line.words, is_justified) } else { line }
}

// `previous` is the paragraph of the line before, and `at` counts the lines above this one.
fn check_place(paragraph: Paragraph, previous: Paragraph?, at: Size, limit: MaxLines) {
  continues = paragraph == previous
  is_next = paragraph.number == (previous?.number else 0).checked_add(1)
  if not (continues or is_next) { fail Fault.out_of_order }
  if continues and paragraph.kind is :exercise and at == 0 { fail Fault.exercise_split }
  if at >= limit { fail Fault.too_many_lines }
}
