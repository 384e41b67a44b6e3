// Tests that a reprint changes no more than it has to.
import ./changes
import ./layouts { Layout, LinesPerPage, Spacing }
import ./lines
import ./pages { Page }
import ./planning { Plan }
import ./plates { Plating }
import ./samples { shown_pages, small_layout }
import ./words { Paragraph, Word }

const one_up = Plating { pages_per_plate: 1, imposition: :consecutive }

// Every letter is 10 wide.
fn layout_of(lines_per_page: LinesPerPage) -> Layout {
  space = Spacing { tightest: 2, normal: 5, loosest: 10 }
  Layout { ..small_layout(), line_width: 100, lines_per_page, space }
}

// In each paragraph, "/" ends a line and "|" a page. One that begins with "*" is an exercise.
fn taken_over(layout: Layout, texts: [Str]) -> List<Page> {
  var book: List<Page> = [Page { lines: [] }]
  for index, text in texts {
    paragraph = Paragraph {
      number: index + 1,
      kind: if text[0] == '*' { :exercise } else { :prose },
    }

    for turns, passage in text.trim_prefix("*").split('|').list() {
      if turns > 0 { book.push(Page { lines: [] }) }
      for part in passage.split('/').filter(part => not part.is_blank()) {
        line = lines.spaced(layout, words.measure(layout, part, paragraph), is_justified: false)
        book[book.size - 1].lines.push(line)
      }
    }
  }

  book
}

fn text_of(book: [Page]) -> List<Word> { book.flat_map(page => page.words()) }

// Each correction is a paragraph's number, the words to find and their replacement. All must fit.
fn planned(
  lines_per_page: LinesPerPage,
  texts: [Str],
  corrections: [(Int, Str, Str)],
  plating: Plating = one_up,
) -> Plan {
  layout = layout_of(lines_per_page)
  book = taken_over(layout, texts)
  drafts = corrections.map(((number, found, replacement)) => {
    printed = text_of(book).filter(word => word.paragraph.number == number)
    changes.locate(
      printed,
      words.measure(layout, found, printed[0].paragraph),
      words.measure(layout, replacement, printed[0].paragraph),
    )
  })

  result = planning.plan(layout, plating, book, drafts)
  expect result.made.size == drafts.size
  result
}

fn shown(result: Plan) -> Text { shown_pages(result.pages).join(" | ") }

test "words that are only quoted aren't pushed overleaf by words added before them" {
  grown = (1, "aaa bbb ccc ddd", "xxx yyy zzz aaa bbb ccc dxd")
  expect shown(planned(3, ["aaa bbb ccc | ddd", "*p q / r s"], [grown]))
    == "xxx yyy zzz / aaa bbb ccc | dxd / p q / r s"
}

test "words that are only quoted aren't pulled back by a cut before them" {
  cut = (1, "aaa bbb ccc ddd eee fff ggg hhh iii", "ddd eee fff ggg hhh ixi")
  expect shown(planned(3, ["aaa bbb ccc / ddd eee fff | ggg hhh iii / jjj"], [cut]))
    == "ddd eee fff | ggg hhh ixi / jjj"
}
