// The routes that show the plan for an edition's next printing.
import error
import format
import json { Json }
import server/http { Request }
import server/verbs { Verbs }
import ./access { CommitteeMember }
import ./planning { Plan }
import ./plates { Plating }
import ./printings { PageView }
import ./reports { Erratum, Plate, Report }
import ./state { Correction, database, State }
import ./words

pub fn add_routes(edit router: http.Router<Text>) {
  router.with(http.Options { cpu: 10s }, group => {
    group.read("GET /editions/:id/plan", show_plan)
    group.read("GET /editions/:id/plan/pages/:number", show_proof)
  })
}

// The next printing, as it would be if it were released at this revision of the edition.
data Reprint {
  revision: Int,
  printing: Int,
  corrections: List<(Text, Correction)>,  // The open ones, with their ids.
  plan: Plan,
  report: Report,
}

fn next_reprint(state: State, id: Str) -> Reprint {
  edition = error.found(state.editions.get(id))
  latest = state.latest_printing(id)
  printed = List.filled_by(edition.page_count(), index => state.page(id, latest, index + 1))
  corrections = state.open_corrections(id)
  changes = corrections.map(((_, correction)) => correction.change)
  plan = planning.plan(edition.layout, edition.plating, printed, changes)
  report = report_on(plan, edition.plating, corrections)
  Reprint { revision: state.revision(id), printing: latest + 1, corrections, plan, report }
}

fn report_on(plan: Plan, plating: Plating, corrections: [(Text, Correction)]) -> Report {
  var report = Report {
    changed_pages: plan.changed_pages,
    plates: plan.plates.map(number => Plate {
      number,
      pages: plating.pages_on(number, plan.pages.size),
    }),
  }

  for index, (id, correction) in corrections {
    outcome = plan.outcomes[index]
    erratum = Erratum {
      id,
      page: outcome.page,
      paragraph: correction.change.paragraph(),
      find: words.joined(correction.change.found),
      replace: words.joined(correction.change.replacement),
      reason: correction.reason,
      obstacle: outcome.obstacle,
    }

    if outcome.obstacle is none {
      report.fitted.push(erratum)
    } else {
      report.waiting.push(erratum)
    }
  }

  report
}

data PlanView is Json { printing: Int, revision: Int, report: format.Flat<Report> }

fn show_plan(_: CommitteeMember, request: Request, id: Str) -> PlanView {
  database.read(request, state => {
    Reprint { printing, revision, report, .. } = next_reprint(state, id)
    PlanView { printing, revision, report: format.Flat(report) }
  })
}

fn show_proof(_: CommitteeMember, request: Request, id: Str, number: Int) -> PageView {
  database.read(request, state => {
    book = next_reprint(state, id).plan.pages
    if not (1 <= number <= book.size) { fail error.not_found() }
    printings.page_view(number, book[number - 1])
  })
}
