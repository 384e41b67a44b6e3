// The routes that show the plan for an edition's next printing, and release it.
import error
import format
import json { Json }
import server/http { Created, Reply, Request, Response }
import server/verbs { Verbs }
import ./access { Chair, CommitteeMember }
import ./planning { Plan }
import ./plates { Plating }
import ./printings { PageView }
import ./reports { Erratum, Plate, Report }
import ./state { Correction, database, Printing, State }
import ./words

pub fn add_routes(edit router: http.Router<Text>) {
  router.with(http.Options { cpu: 10s }, group => {
    group.read("GET /editions/:id/plan", show_plan)
    group.read("GET /editions/:id/plan/pages/:number", show_proof)
    group.write("POST /editions/:id/printings", release)
  })
}

// The next printing, as it would be if it were released at this revision of the edition.
data Reprint {
  revision: Int,
  printing: Int,
  corrections: List<(Text, Correction)>,  // The open ones, with their ids.
  plan: Plan,
  report: Report,
}

fn next_reprint(state: State, id: Str) -> Reprint {
  edition = error.found(state.editions.get(id))
  latest = state.latest_printing(id)
  printed = List.filled_by(edition.page_count(), index => state.page(id, latest, index + 1))
  corrections = state.open_corrections(id)
  changes = corrections.map(((_, correction)) => correction.change)
  plan = planning.plan(edition.layout, edition.plating, printed, changes)
  report = report_on(plan, edition.plating, corrections)
  Reprint { revision: state.revision(id), printing: latest + 1, corrections, plan, report }
}

fn report_on(plan: Plan, plating: Plating, corrections: [(Text, Correction)]) -> Report {
  var report = Report {
    changed_pages: plan.changed_pages,
    plates: plan.plates.map(number => Plate {
      number,
      pages: plating.pages_on(number, plan.pages.size),
    }),
  }

  for index, (id, correction) in corrections {
    outcome = plan.outcomes[index]
    erratum = Erratum {
      id,
      page: outcome.page,
      paragraph: correction.change.paragraph(),
      find: words.joined(correction.change.found),
      replace: words.joined(correction.change.replacement),
      reason: correction.reason,
      obstacle: outcome.obstacle,
    }

    if outcome.obstacle is none {
      report.fitted.push(erratum)
    } else {
      report.waiting.push(erratum)
    }
  }

  report
}

data PlanView is Json { printing: Int, revision: Int, report: format.Flat<Report> }

fn show_plan(_: CommitteeMember, request: Request, id: Str) -> PlanView {
  database.read(request, state => {
    Reprint { printing, revision, report, .. } = next_reprint(state, id)
    PlanView { printing, revision, report: format.Flat(report) }
  })
}

fn show_proof(_: CommitteeMember, request: Request, id: Str, number: Int) -> PageView {
  database.read(request, state => {
    book = next_reprint(state, id).plan.pages
    if not (1 <= number <= book.size) { fail error.not_found() }
    printings.page_view(number, book[number - 1])
  })
}

data Approval is Json { revision: Int }

fn release(chair: Chair, request: Request, id: Str, approval: Approval) -> Response {
  // This may take a while, so it's done before the change, which other writers wait for.
  reprint = database.read(request, state => Frozen.of(next_reprint(state, id)))

  database.write(request, chair, (state, tx) => {
    if approval.revision != reprint.revision or state.revision(id) != reprint.revision {
      fail error.conflict("the plan has changed, so look at it again", code: "plan_changed")
    }

    printing = Printing { released_at: tx.now, report: reprint.report }
    state.printings.insert((id, reprint.printing), printing)
    for number in reprint.plan.changed_pages {
      state.page_versions.insert((id, number, reprint.printing), reprint.plan.pages[number - 1])
    }

    settle_corrections(edit state, id, reprint.value)
    Created(printings.view(reprint.printing, printing)).respond()
  })
}

// Closes the corrections that fit. The rest stay open, and follow their words into the new text.
fn settle_corrections(edit state: State, id: Str, reprint: Reprint) {
  for index, (correction_id, correction) in reprint.corrections {
    settled = if reprint.plan.outcomes[index].obstacle is none {
      Correction { ..correction, status: :printed(reprint.printing) }
    } else {
      Correction { ..correction, change: reprint.plan.moved[index] }
    }

    state.corrections.put((id, correction_id), settled)
  }
}
