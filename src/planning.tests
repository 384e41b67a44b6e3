import random
import ./drawing { drawn_changes, drawn_words }
import ./layouts { MaxLines }
import ./models { corrected_text }
import ./samples { book_of, loose_page, picture, planned, small_layout, text_of, two_up }

test "corrections that cancel out replace no plate" {
  result = planned(book_of([loose_page]), [(1, "aa bb", "aa"), (1, "cc", "bb cc")])
  expect result.outcomes.all(outcome => outcome.obstacle is none) and result.plates.is_empty()
}

// Gives some pages a picture below their lines, and puts some whole pages of pictures between them.
fn with_pictures(edit rng: random.Rng, layout: Layout, book: [Page]) -> List<Page> {
  var pictured = List<Page>()
  for page in book {
    if rng.below(4) == 0 { pictured.push(picture()) }
    size = rng.below(page.lines.size + 1)
    if rng.below(2) == 0 or page.lines[size..].any(line => line.words[0].is_in_exercise()) {
      pictured.push(page)
      continue
    }

    for part in [page.lines[..size], page.lines[size..]] {
      max_lines = MaxLines(min(part.size + rng.below(2), layout.lines_per_page))
      pictured.push(Page { lines: part, max_lines })
    }
  }

  pictured
}

test "printing after printing, the text has just the corrections that fit" (seed: u64) {
  var rng = random.new(seed)
  layout = Layout { ..small_layout(), lines_per_page: 3 + rng.below(6) }
  texts = List.filled_by(1 + rng.below(12), _ => {
    (mark, most) = if rng.below(3) == 0 { ("*1 ", 2) } else { ("", 25) }
    drawn = drawn_words(
      edit rng,
      :letters,
      words.Paragraph { number: 1, kind: :prose },
      1 + rng.below(most),
    )
    mark + words.joined(drawn)
  })

  var book = book_of(texts.map(text => text[..]), layout)
  if each(false, true) { book = with_pictures(edit rng, layout, book) }
  limits = book.map(page => page.max_lines else layout.lines_per_page)
  var open = drawn_changes(edit rng, :letters, text_of(book), most: 6, drafting: :rewordings)
  exercises = book.map(page => page.exercises())

  for _ in 0..3 {
    result = plan(layout, two_up, book, open)
    var made = List<Change>(), waiting = List<Change>()
    for index, outcome in result.outcomes {
      change = open[index]
      if outcome.obstacle is none { made.push(change) } else { waiting.push(result.moved[index]) }
      first_word = if outcome.obstacle is none { change.replacement[0] } else { change.found[0] }
      expect result.pages[outcome.page - 1].words().has(first_word)
    }

    expect text_of(result.pages) == corrected_text(book, made)
    expect result.pages.map(page => page.exercises()) == exercises
    for index, page in result.pages { expect page.lines.size <= limits[index] }
    book = result.pages
    open = waiting
  }
}
