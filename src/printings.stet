// The routes by which teachers get what has been released.
import error
import format
import json { Json }
import server/http { Request }
import server/verbs { Verbs }
import ./access { Teacher }
import ./inputs { Limit }
import ./pages { Page }
import ./reports { Report }
import ./state { database, Printing, State }
import ./words { Kind }

pub fn add_routes(edit router: http.Router<Text>) {
  router.read("GET /editions/:id/printings/:printing", show)
  router.read("GET /editions/:id/printings/:printing/pages", list_pages)
  router.read("GET /editions/:id/printings/:printing/pages/:number", show_page)
}

pub data PrintingView { printing: Int, released_at: Moment, report: format.Flat<Report> }
pub PrintingView is Json

pub fn view(number: Int, printing: Printing) -> PrintingView {
  PrintingView {
    printing: number,
    released_at: printing.released_at,
    report: format.Flat(printing.report),
  }
}

fn show(_: Teacher, request: Request, id: Str, printing: Int) -> PrintingView {
  database.read(request, state => released_report(state, id, printing))
}

pub fn released_report(state: State, id: Str, printing: Int) -> PrintingView {
  view(printing, error.found(state.printings.get((id, printing))))
}

pub data LineView { paragraph: Int, kind: Kind, text: Text, space: Int, width: Int }
pub data PageView { number: Int, max_lines: Int, lines: List<LineView> }
pub PageView is Json

pub fn page_view(number: Int, page: Page, lines_per_page: Int) -> PageView {
  lines = page.lines.map(line => {
    paragraph = line.words[0].paragraph
    LineView {
      paragraph: paragraph.number,
      kind: paragraph.kind,
      text: words.joined(line.words),
      space: line.space,
      width: line.width(),
    }
  })

  PageView { number, max_lines: page.max_lines else lines_per_page, lines }
}

// Fails with 404 unless this printing has been released.
fn released_page_count(state: State, id: Str, printing: Int) -> Size {
  if not state.printings.has((id, printing)) { fail error.not_found() }
  error.found(state.editions.read(id, edition => edition.page_count()))
}

fn show_page(_: Teacher, request: Request, id: Str, printing: Int, number: Int) -> PageView {
  database.read(request, state => released_page(state, id, printing, number))
}

pub fn released_page(state: State, id: Str, printing: Int, number: Int) -> PageView {
  if not (1 <= number <= released_page_count(state, id, printing)) { fail error.not_found() }
  page_view(number, state.page(id, printing, number), lines_per_page_of(state, id))
}

pub fn lines_per_page_of(state: State, id: Str) -> Int {
  error.found(state.editions.read(id, edition => Int(edition.layout.lines_per_page)))
}

pub type PageNumber = Int where it >= 1
pub data PagesWanted { from: PageNumber = 1, limit: Limit = 50 }
PagesWanted is http.Query

pub data PageViews { pages: List<PageView>, next: Int? }
PageViews is Json

fn list_pages(
  _: Teacher,
  request: Request,
  id: Str,
  printing: Int,
  wanted: PagesWanted,
) -> PageViews {
  database.read(request, state => released_pages(state, id, printing, wanted))
}

pub fn released_pages(state: State, id: Str, printing: Int, wanted: PagesWanted) -> PageViews {
  left = max(released_page_count(state, id, printing) - wanted.from + 1, 0)
  lines_per_page = lines_per_page_of(state, id)
  views = List.filled_by(min(left, wanted.limit), index => {
    page_view(wanted.from + index, state.page(id, printing, wanted.from + index), lines_per_page)
  })

  PageViews {
    pages: views,
    next: if left > wanted.limit { wanted.from + wanted.limit } else { none },
  }
}
