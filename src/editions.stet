// The routes for editions. Adding one sets or takes over its first printing, and releases it.
import error
import json { Json }
import server/http { Created, Reply, Request, Response }
import server/verbs { Verbs }
import ./access { Chair, Teacher }
import ./books
import ./inputs { Listing }
import ./layouts { Layout }
import ./pages { Page, words_in }
import ./plates { Plating }
import ./state { database, Edition, Printing, State, Title }
import ./takeovers { BadPages, Problem, SentPage }
import ./words { all_measured, each_fits, Kind, Paragraph, Word }

// These are far beyond any schoolbook, and keep a draft or a plan within a request's time.
const max_words = 250_000
const max_words_per_paragraph = 10_000
const max_words_per_page = 5_000
const max_characters = 65_536

pub fn add_routes(edit router: http.Router<Text>) {
  router.with(http.Options { max_body: 8 << 20, cpu: 2s }, group => {
    group.write("POST /editions", create)
  })

  router.read("GET /editions", list)
  router.read("GET /editions/:id", show)
}

data NewParagraph { text: Text, kind: Kind = :prose }

data NewEdition is Json {
  title: Title,
  layout: Layout,
  plating: Plating,
  paragraphs: List<NewParagraph>?,
  pages: List<SentPage>?,
}

type Typeset = book(Frozen<List<Page>>) | mistakes(List<Problem>)
data Mistakes is Json { error: Text, message: Text, problems: List<Problem> }

fn create(chair: Chair, request: Request, new: NewEdition) -> Response {
  typeset = request.compute(() => {
    Typeset.book(Frozen.of(first_printing(new))) catch BadPages(bad) { :mistakes(bad.problems) }
  })

  book = match typeset {
    :book(book) => book
    :mistakes(problems) => {
      refusal = Mistakes { error: "bad_pages", message: "some lines have mistakes", problems }
      return http.json(400, json.encode(refusal))
    }
  }

  edition = Edition {
    title: new.title,
    layout: new.layout,
    plating: new.plating,
    exercises_by_page: book.value.map(page => page.exercises()),
  }

  database.write(request, chair, (state, tx) => {
    access.check_role(tx, access.chair_role)
    id = tx.new_id()
    state.editions.insert(id, edition)
    state.printings.insert((id, 1), Printing { released_at: tx.now })
    for index, page in book.value { state.page_versions.insert((id, index + 1, 1), page) }
    Created(details(state, id)).respond()
  })
}

fn first_printing(new: NewEdition) -> List<Page> {
  claim if succeeds {
    books.is_sound(new.layout, result) and all_measured(new.layout, words_in(result))
  }

  claim if succeeds and new.pages is some(sent) { takeovers.is_as_sent(sent, result) }

  check_size(new.layout.widths.size, max_characters, "character widths")
  if new.paragraphs is some(given) and new.pages is none {
    return from_paragraphs(new.layout, given)
  }

  if new.pages is some(sent) and new.paragraphs is none { return from_pages(new.layout, sent) }
  fail error.bad_request("a book needs either paragraphs or pages, and not both")
}

fn from_paragraphs(layout: Layout, sent: [NewParagraph]) -> List<Page> {
  claim if succeeds {
    books.is_sound(layout, result) and all_measured(layout, words_in(result))
  }

  error.check(not sent.is_empty(), "a book needs a paragraph")
  var paragraphs = List<List<Word>>(), word_count = 0
  for index, given in sent {
    invariant paragraphs.size == index and pages.are_numbered(paragraphs)
    invariant every each in paragraphs { each_fits(layout, each) and all_measured(layout, each) }

    size = words.split(given.text).size
    word_count += size
    check_size(size, max_words_per_paragraph, "words in a paragraph")
    check_size(word_count, max_words, "words")
    paragraph = Paragraph { number: index + 1, kind: given.kind }
    paragraphs.push(inputs.measure("paragraphs[{index}].text", layout, given.text, paragraph))
  }

  book = pages.set_book(layout, paragraphs) catch e {
    refusal = error.bad_request("an exercise has to fit on one page", code: "exercise_too_long")
    fail error.with_field(refusal, "paragraphs[{e.index}].text")
  }

  check_size(book.size, books.max_pages, "pages")
  for page in book {
    check_size(page.words().size, max_words_per_page, "words on a page")
  }

  book
}

fn from_pages(layout: Layout, sent: [SentPage]) -> List<Page> {
  claim if succeeds {
    books.is_sound(layout, result) and all_measured(layout, words_in(result))
  }

  claim if succeeds { takeovers.is_as_sent(sent, result) }

  error.check(sent.any(page => not page.lines.is_empty()), "a book needs a line")
  check_size(sent.size, books.max_pages, "pages")
  check_word_counts(sent)
  if sent.find_where(page => (page.max_lines else 0) > layout.lines_per_page) is some(index) {
    refusal = error.bad_request("can't be more than lines_per_page")
    fail error.with_field(refusal, "pages[{index}].max_lines")
  }

  takeovers.take_over(layout, sent)
}

fn check_word_counts(sent: [SentPage]) {
  var in_book = 0, in_paragraph = 0, paragraph: Int? = none
  for page in sent {
    var on_page = 0
    for line in page.lines {
      size = words.split(line.text).size
      in_paragraph = if line.paragraph == paragraph { in_paragraph + size } else { size }
      check_size(in_paragraph, max_words_per_paragraph, "words in a paragraph")
      paragraph = line.paragraph
      on_page += size
    }

    in_book += on_page
    check_size(on_page, max_words_per_page, "words on a page")
    check_size(in_book, max_words, "words")
  }
}

fn check_size(size: Int, limit: Int, things: Literal) {
  error.check(size <= limit, "a book may have at most {limit} {things}", code: "too_long")
}

pub data Summary { id: Text, title: Text, latest_printing: Int }
pub data Summaries { editions: List<Summary>, next: Text? }
Summaries is Json

fn list(_: Teacher, request: Request, wanted: Listing) -> Summaries {
  database.read(request, state => summaries(state, wanted))
}

pub fn summaries(state: State, wanted: Listing) -> Summaries {
  found = state.editions.all()
    .page(wanted.from, wanted.limit, (id, edition) => (copy id, copy edition.title))
  editions = found.items.map(((id, title)) => Summary {
    id,
    title,
    latest_printing: state.latest_printing(id),
  })

  Summaries { editions, next: found.next }
}

pub data Exercise { paragraph: Int, page: Int }

pub data Details {
  id: Text,
  title: Text,
  latest_printing: Int,
  page_count: Int,
  exercises: List<Exercise>,
  layout: Layout,
  plating: Plating,
}

Details is Json

fn show(_: Teacher, request: Request, id: Str) -> Details {
  database.read(request, state => details(state, id))
}

pub fn details(state: State, id: Str) -> Details {
  edition = error.found(state.editions.get(id))
  Details {
    id,
    title: edition.title,
    latest_printing: state.latest_printing(id),
    page_count: edition.page_count(),
    exercises: exercises_of(edition),
    layout: edition.layout,
    plating: edition.plating,
  }
}

fn exercises_of(edition: Edition) -> List<Exercise> {
  var exercises = List<Exercise>()
  for index, paragraphs in edition.exercises_by_page {
    for paragraph in paragraphs { exercises.push(Exercise { paragraph, page: index + 1 }) }
  }

  exercises
}
