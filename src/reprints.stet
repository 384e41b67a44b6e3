// The routes that show the plan for an edition's next printing, and release it.
import error
import format
import json { Json }
import server/http { Created, Reply, Request, Response }
import server/verbs { Verbs }
import ./access { Chair, CommitteeMember }
import ./books
import ./pages { Page, words_in }
import ./planning { Outcome, Plan }
import ./plates { are_pages_on, Plating }
import ./printings { PageView }
import ./reports { Erratum, Plate, Report }
import ./state { Correction, database, Edition, Printing, State }
import ./words

pub fn add_routes(edit router: http.Router<Text>) {
  router.with(http.Options { cpu: 10s }, group => {
    group.read("GET /editions/:id/plan", show_plan)
    group.read("GET /editions/:id/plan/pages/:number", show_proof)
    group.write("POST /editions/:id/printings", release)
  })
}

// The next printing, as it would be if it were released at this revision of the edition.
data Reprint {
  revision: Int,
  printing: Int,
  corrections: List<(Text, Correction)>,  // The open ones, with their ids.
  plan: Plan,
  report: Report,
}

fn next_reprint(state: State, id: Str) -> Reprint {
  edition = error.found(state.editions.get(id))
  latest = state.latest_printing(id)
  corrections = state.open_corrections(id)
  (plan, report) = plan_and_report(edition, state.book(id, latest), corrections)
  Reprint { revision: state.revision(id), printing: latest + 1, corrections, plan, report }
}

fn plan_and_report(
  edition: Edition,
  printed: [Page],
  corrections: [(Text, Correction)],
) -> (Plan, Report) {
  claim result.1.guides_the_printer(edition.plating, printed, result.0.pages)
  claim books.is_corrected(words_in(printed), result.0.made, words_in(result.0.pages))
  claim every change in result.0.made {
    any (_, correction) in corrections { correction.change == change }
  }

  // Each correction is on one list: `fitted` if the new pages have it, and `waiting` if they don't.
  claim result.1.fitted.size + result.1.waiting.size == corrections.size
  claim result.0.outcomes.size == corrections.size
    and every index, (id, correction) in corrections {
      list = if result.0.made.has(correction.change) { result.1.fitted } else { result.1.waiting }
      any erratum in list { describes(erratum, id, correction, result.0.outcomes[index]) }
    }

  changes = corrections.map(((_, correction)) => correction.change)
  plan = planning.plan(edition.layout, edition.plating, printed, changes)
  (fitted, waiting) = errata(corrections, plan.outcomes)
  plates = plates_of(edition.plating, plan.plates, printed.size)
  prove every page in plan.changed_pages {
    any plate in plates { plate.pages.has(page) }
  }

  prove every plate in plates {
    any page in plan.changed_pages { plate.pages.has(page) }
  }

  report = Report { fitted, waiting, changed_pages: plan.changed_pages, plates }
  (plan, report)
}

fn plates_of(plating: Plating, numbers: [Int], page_count: Size) -> List<Plate> {
  claim every plate in result {
    numbers.has(plate.number)
      and result.count(each => each.number == plate.number)
        == numbers.count(each => each == plate.number)
  }

  claim every number in numbers {
    any plate in result { plate.number == number }
  }

  claim every plate in result { are_pages_on(plating, plate.number, page_count, plate.pages) }

  numbers.map(number => Plate { number, pages: plating.pages_on(number, page_count) })
}

// Returns those that fit, and those that wait.
fn errata(
  corrections: [(Text, Correction)],
  outcomes: [Outcome],
) -> (List<Erratum>, List<Erratum>) {
  proved require outcomes.size == corrections.size
  claim result.0.size + result.1.size == corrections.size
  claim every index, (id, correction) in corrections {
    list = if outcomes[index].obstacle is none { result.0 } else { result.1 }
    any erratum in list { describes(erratum, id, correction, outcomes[index]) }
  }

  var fitted = List<Erratum>(), waiting = List<Erratum>()
  for index, (id, correction) in corrections {
    outcome = outcomes[index]
    erratum = Erratum {
      id,
      page: outcome.page,
      paragraph: correction.change.paragraph(),
      find: words.joined(correction.change.found),
      replace: words.joined(correction.change.replacement),
      reason: correction.reason,
      obstacle: outcome.obstacle,
    }

    if outcome.obstacle is none { fitted.push(erratum) } else { waiting.push(erratum) }
  }

  (fitted, waiting)
}

spec fn describes(erratum: Erratum, id: Str, correction: Correction, outcome: Outcome) -> Bool {
  erratum.id == id
    and correction.is_quoted_by(erratum)
    and erratum.page == outcome.page
    and erratum.obstacle == outcome.obstacle
}

data PlanView is Json { printing: Int, revision: Int, report: format.Flat<Report> }

fn show_plan(_: CommitteeMember, request: Request, id: Str) -> PlanView {
  database.read(request, state => {
    Reprint { printing, revision, report, .. } = next_reprint(state, id)
    PlanView { printing, revision, report: format.Flat(report) }
  })
}

fn show_proof(_: CommitteeMember, request: Request, id: Str, number: Int) -> PageView {
  database.read(request, state => {
    book = next_reprint(state, id).plan.pages
    if not (1 <= number <= book.size) { fail error.not_found() }
    printings.page_view(number, book[number - 1], printings.lines_per_page_of(state, id))
  })
}

data Approval is Json { revision: Int }

fn release(chair: Chair, request: Request, id: Str, approval: Approval) -> Response {
  // This may take a while, so it's done before the change, which other writers wait for.
  reprint = database.read(request, state => Frozen.of(next_reprint(state, id)))

  database.write(request, chair, (state, tx) => {
    access.check_role(tx, access.chair_role)
    printing = save_release(edit state, id, approval, reprint.value, tx.now)
    Created(printings.view(reprint.printing, printing)).respond()
  })
}

fn save_release(
  edit state: State,
  id: Str,
  approval: Approval,
  reprint: Reprint,
  now: Moment,
) -> Printing {
  // It goes out just if the chair approved this plan, and nothing has happened to the edition
  // since.
  claim succeeds
    == (approval.revision == reprint.revision and (old state).revision(id) == reprint.revision)
  claim if succeeds { state.revision(id) > (old state).revision(id) }
  claim if succeeds {
    state.printings.row((id, reprint.printing)) == result
      and result.report == reprint.report
      and every number in reprint.plan.changed_pages {
        state.page_versions.row((id, number, reprint.printing))
          == reprint.plan.pages.get(number - 1)
      }
  }

  if approval.revision != reprint.revision or state.revision(id) != reprint.revision {
    fail error.conflict("the plan has changed, so look at it again", code: "plan_changed")
  }

  if not state.printings.has((id, reprint.printing - 1)) { panic("a reprint follows a printing") }
  printing = Printing { released_at: now, report: reprint.report }
  state.printings.insert((id, reprint.printing), printing)
  for number in reprint.plan.changed_pages {
    state.page_versions.insert((id, number, reprint.printing), reprint.plan.pages[number - 1])
  }

  update_corrections(edit state, id, reprint)
  printing
}

// Closes the corrections that fit. The rest stay open, and follow their words into the new text.
fn update_corrections(edit state: State, id: Str, reprint: Reprint) {
  claim state.corrections.count_in(:under(id)) == (old state).corrections.count_in(:under(id))
  claim state.corrections.rows_with(it => it.open_in, id).size()
    <= (old state).corrections.rows_with(it => it.open_in, id).size()

  for index, (correction_id, _) in reprint.corrections {
    invariant every key: (Text, Text) {
      key.0 == id or identical(state.corrections.row(key), (old state).corrections.row(key))
    }

    invariant state.corrections.count_in(:under(id)) == (old state).corrections.count_in(:under(id))
    invariant state.corrections.rows_with(it => it.open_in, id).size()
      <= (old state).corrections.rows_with(it => it.open_in, id).size()

    correction =
      state.corrections.get((id, correction_id)) else panic("corrections are never removed")
    if correction.status is not :open { panic("closing a correction raises the revision") }
    updated = if reprint.plan.outcomes[index].obstacle is none {
      Correction { ..correction, status: :printed(reprint.printing) }
    } else {
      Correction { ..correction, change: reprint.plan.moved[index] }
    }

    state.corrections.put((id, correction_id), updated)
  }
}
